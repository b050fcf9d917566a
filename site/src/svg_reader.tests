// A strict reader for the tests. It takes only well-formed XML, and only as much of that as a saved
// balloon needs: elements, text, and attributes in double quotes.

// `text` is what comes between the opening tag and the next tag.
pub data Tag { name: Text, attributes: Map<Text, Text> = Map(), text: Text = "" }

// Returns the opening tags in order, or none if the file can't be opened.
pub fn read_svg(file: [u8]) -> List<Tag>? {
  source = try file.utf8()
  if source.chars.any(is_forbidden) or source.contains("]]>") { return none }
  var tags = List<Tag>(), unclosed = List<Text>()
  for part in (try source.strip_prefix("<")).split('<') {
    (inside, some(text)) = part.cut('>') else return none
    unescaped = try unescape(text)
    if inside.strip_prefix("/") is some(name) {
      if (try unclosed.pop()) != name { return none }
    } else {
      if unclosed.is_empty() and not tags.is_empty() { return none }
      tag = try read_tag(inside.trim_suffix("/"))
      if not inside.ends_with("/") { unclosed.push(tag.name) }
      tags.push(Tag { ..tag, text: unescaped })
    }

    if unclosed.is_empty() and not text.is_empty() { return none }
  }

  if unclosed.is_empty() { tags } else { none }
}

fn is_forbidden(character: Char) -> Bool {
  (character < ' ' and character is not '\t' | '\n' | '\r') or character is '\u{fffe}' | '\u{ffff}'
}

fn read_tag(inside: Str) -> Tag? {
  name = inside.cut(' ').0
  if not is_name(name) { return none }
  var tag = Tag { name }, rest = inside[name.size..]
  while not rest.is_empty() {
    (key, quoted) = (try rest.strip_prefix(" ")).cut_text(`="`)
    (value, after) = (try quoted).cut('"')
    if not is_name(key) or tag.attributes.has(key) { return none }
    tag.attributes[key] = try unescape(value)
    rest = try after
  }

  tag
}

fn is_name(name: Str) -> Bool {
  name.bytes.first() is some('a'..='z')
    and name.bytes.all(byte => byte is 'a'..='z' | 'A'..='Z' | '0'..='9' | '-')
}

fn unescape(text: Str) -> Text? {
  (plain, some(rest)) = text.cut('&') else return text
  (reference, after) = rest.cut(';')
  "{plain}{try referred_to(reference)}{try unescape(try after)}"
}

table referred_to(reference: Str) -> Char? {
  "amp"  => '&'
  "lt"   => '<'
  "gt"   => '>'
  "quot" => '"'
  "#9"   => '\t'
  "#10"  => '\n'
  "#13"  => '\r'
  else   => none
}

test "a well-formed file is read" {
  tags = read_svg(`<a b="c&#10;d"><t>x &amp; y</t><e/></a>`) else []
  expect tags.map(tag => "{tag.name}:{tag.text}") == ["a:", "t:x & y", "e:"]
  expect tags[0].attributes.get("b") == "c\nd"
}

test "an ill-formed file is refused" {
  file = each(
    "",
    "<a>",
    "<a></b>",
    "<a/><a/>",
    "<a/>b",
    "<a b=c/>",
    `<a b="" b=""/>`,
    `<a b="<"/>`,
    "<a b=\"\u{b}\"/>",
    "<a>\u{ffff}</a>",
    "<a>&#11;</a>",
    "<a>&nbsp;</a>",
    "<a>&</a>",
    "<a>]]></a>",
  )

  expect read_svg(file) is none
}
