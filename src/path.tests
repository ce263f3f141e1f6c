expect split(each("/", "///")).is_empty()
expect split(each("/a/b c", "//a///b c/")) == split("/a/b c")
expect split(`/a\040b/.../.c`).map(name => name.utf8_lossy()) == [`a\040b`, "...", ".c"]

expect split(each("", "a", "a/b", "./a", " /a")) fails :not_absolute
expect split(each("/.", "/..", "/a/./b", "/a/../b", "/a/..//")) fails :dot_name
