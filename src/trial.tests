expect ["a/b.c/net.v2.txt", "net", ".net", "..txt"].map(file => surface_name(file))
  == ["net.v2", "net", ".net", "..txt"]

table Piece | text: Str {
  dot       | "."
  word      | "net"
  digit     | "5"
  accent    | "é"
  bare      | "txt"
  lower     | ".txt"
  mixed     | ".TxT"
}

// So two designs only share a folder if their files' names are the same, but for that ending.
test "any file's name is its surface's, with at most one .txt after it" (pieces: List<Piece>) {
  file = pieces.map(piece => piece.text).join("")
  name = surface_name("{each("", "a.b/", "/a.txt/")}{file}")
  dropped = file.strip_prefix(name) else panic("the name isn't the start of the file's")
  is_all_dots = file.bytes[..max(file.size - 4, 0)].all(byte => byte == '.')
  ends_in_txt = file.lower_ascii().ends_with(".txt")
  expect dropped.lower_ascii() == if ends_in_txt and not is_all_dots { ".txt" } else { "" }
}
