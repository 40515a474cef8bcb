expect join_split_blanks(`<a>x {{na</a><b/><a>mé}} y</a>`) == `<a>x {{namé}}</a><b/><a> y</a>`
expect join_split_blanks(`<a>{</a><a>{a}}{{b}</a><a>}</a>`) == `<a>{{a}}</a><a>{{b}}</a><a></a>`

test "markup with no blanks is left as it is" (xml: Text) {
  plain = xml.replace(`{`, "").replace("t>", "t >")
  expect join_split_blanks(plain) == plain
}
