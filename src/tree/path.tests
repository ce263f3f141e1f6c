expect split(each("/", "///")).key.is_empty()
expect split(each("/a/b c", "//a///b c/")).key == "a/b c/".bytes
expect split(`/a\040b/.../.c`).key == `a\040b/.../.c/`.bytes and split("//a/b/").depth == 2

expect split(each("", "a", "a/b", "./a", " /a")) fails :not_absolute
expect split(each("/.", "/..", "/a/./b", "/a/../b", "/a/..//")) fails :dot_name

expect split("/a/b").is_within(split(each("/", "/a", "/a/b/")))
expect not split("/ab/c").is_within(split(each("/a", "/ab/c/d", "/c")))

expect split("/a/bc").above()?.key == "a/".bytes and split("/a").above()?.depth == 0
expect split("/").above() is none
