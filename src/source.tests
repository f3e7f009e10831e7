import system { FakeDisk }

with Fs, Disk, FileInfo, FileControl = FakeDisk.new()

test "a large file is read in ranges, and a small one in order" {
  size = largest_small_file + each(0, 1)
  Fs.files["rows"] = List.filled(size, u8('\n'))
  with_input(Source("rows", "rows"), (take input) => {
    expect input.size() == size and (input is :file(_, _)) == (size > largest_small_file)
  })
}
