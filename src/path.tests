test parse {
  "/"         => ""
  "/a"        => "/a"
  "/a/.b/é c" => "/a/.b/é c"
}

test "a path has only one spelling" {
  expect parse(each("", "a", "a/b", "//", "/a/", "/a//b", "/.", "/a/../b")) is none
}

expect is_name("...") and not is_name("a/b") and not is_name("..") and not is_name("")
expect split_first("/a/b/c") == ("a", "/b/c") and split_first("/a") == ("a", "")
expect split_first("") is none
expect split_last("/a/b/c") == ("/a/b", "c") and split_last("/a") == ("", "a")
expect is_below("/a/b", "/a") and is_below("/a", "")
expect not is_below("/ab", "/a") and not is_below("/a", "/a")
