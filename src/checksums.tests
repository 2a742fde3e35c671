// From FIPS 180-4's examples.
const of_abc = "ba7816bf8f01cfea414140de5dae2223b00361a396177a9cb410ff61f20015ad"

fn sample() -> Text { record([File { name: "a.json", contents: "abc" }]) }

test "a file's line is the one that sha256sum writes" {
  expect sample().cut('\n').1 == "{of_abc}  a.json\n"
}

test "a list that someone else made or added to vouches for no file" {
  mine = "{of_abc}  dag1.wav\n"
  saved: List<Text> = ["", mine, "# booknav\n{mine}", sample() + mine]
  expect parse(saved[each(0..4)]).is_empty()
}
