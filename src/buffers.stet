// Writes buffers whose size changes from one stage to the next. A buffer usually has the right size
// already, and it's much quicker to write over it than to grow it again.

must only panic explicitly

pub inline fn fill_with_zeros(edit buffer: List<u8>, size: Size) {
  if buffer.size == size {
    buffer.fill(0)
  } else {
    buffer.clear()
    buffer.grow_to(size, 0)
  }
}

pub inline fn overwrite(edit buffer: List<u8>, bytes: [u8]) {
  claim buffer == bytes

  if buffer.size == bytes.size {
    buffer.copy_from(bytes)
  } else {
    buffer.clear()
    buffer.extend(bytes)
  }
}
