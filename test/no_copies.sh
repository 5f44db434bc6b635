#!/bin/sh
# A copy of a kernel would publish its jobs a second time, so a program that makes one mustn't compile.
set -eu

mkdir -p tmp
program=tmp/no_copies.stet
trap 'rm -f $program' EXIT
status=0

# Checks a program that does this with a kernel, and then runs the kernel.
check() {
  cat > $program <<END
import rerun { Kernel }
import rerun/board { Board }

pub data Flight { kernel: Kernel }

pub fn finish(take kernel: Kernel) uses Board { kernel.run_until(10) }

pub fn fly(take kernel: Kernel) uses Board {
  $1
  kernel.run_until(20)
}
END
  stet check $program 2>&1
}

accepts() {
  said=$(check "$1") || { echo "should compile: $1"; echo "$said"; status=1; }
}

# The first argument is the error that it has to get.
refuses() {
  said=$(check "$2") && { echo "shouldn't compile: $2"; status=1; return; }
  echo "$said" | grep -q "error: $1:" || { echo "should get $1: $2"; echo "$said"; status=1; }
}

accepts 'var flight = Flight { kernel }; flight.kernel.run_until(10); kernel = take flight.kernel'
refuses use-after-move 'var flight = Flight { kernel }; flight.kernel.run_until(10)'
refuses use-after-move 'var fleet: List<Kernel> = [kernel]; fleet[0].run_until(10)'
refuses use-after-move 'finish(kernel)'
refuses unmet-trait 'var spare = copy kernel; spare.run_until(10)'
refuses unmet-trait 'var fleet = List.filled(2, kernel); kernel = fleet.remove(1)'
exit $status
