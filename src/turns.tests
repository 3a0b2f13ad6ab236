import system { FakeDisk }

with Fs, Disk, FileInfo, FileControl = FakeDisk.new()

// The proofs stop at the library's writer, so these sizes lie on both sides of likely buffers.
test "a save writes exactly what it's given, from nothing to several megabytes" {
  size = each(0, 1, 4096, 65_535, 65_536, 65_537, 1 << 20, 5_000_003)
  contents = List.filled_by(size, at => u8(at % 251))
  turn = Turn.wait_at("out")
  io.save("out/file", "what was there before")
  turn.save("out/file", contents)
  expect io.read("out/file") == contents and io.list_names("out") == ["file"]
}

test "nothing is saved or removed once another folder has taken the place of out/" {
  turn = Turn.wait_at("out")
  io.rename("out", "moved")
  io.make_folders("out")
  io.save("out/file", "newer")
  expect turn.save("out/file", "older") fails io.Error { reason: :changed, .. }
  expect turn.remove("out", "file") fails io.Error { reason: :changed, .. }
  expect io.read_text("out/file") == "newer" and io.list_names("moved").is_empty()
}
