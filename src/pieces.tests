import system { FakeDisk }

test likely_row_end {
  "(1),(2),\n(3"   => 8
  "(1) ,\r\n (2)," => 5
  "(1, 'a, (b"     => 10
  ""               => 0
}

test "a file that shrinks while it's read is an error"
    with Fs, Disk, FileInfo, FileControl = FakeDisk.new() {
  io.save("dump", "END;")
  input = Input.open("dump")
  io.open_to_write("dump").resize(2)
  expect input.load(:in_file(0, 4), () => []) fails io.Error { reason: :busy, .. }
}
