# rerun

A real-time kernel that runs each critical job twice, compares the outputs, and keeps enough slack
for a deciding third run after a transient fault.
