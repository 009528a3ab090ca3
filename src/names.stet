// When two advertisers' names are too alike. There are two rules, and a key for each.
//
// 1. No plan has two names that differ only in how they're typed. A plan.json that has is refused.
// 2. No change brings in a name that looks like another. Earlier versions allowed that, so a saved
//    plan may have such a pair, and still has to open.
import unicode

// The first rule's key. It ignores capitals, spaces at either end, and how an accent was typed.
pub fn spelling_key(name: Str) -> Text { unicode.name_key(name) }

// The second rule's key, which ignores invisible characters as well.
pub fn visible_key(name: Str) -> Text { unicode.name_key(without_invisible(name)) }

// A new name has to keep both rules. The second doesn't quite cover the first, since dropping an
// invisible character from between two accents can reorder them, and part two names that matched.
pub fn clash(one: Str, other: Str) -> Bool {
  spelling_key(one) == spelling_key(other) or visible_key(one) == visible_key(other)
}

// Drops the characters that Unicode calls default ignorable, such as zero-width spaces. Those that
// are unsafe to print stay, so that a name or a sector is still refused for them.
pub fn without_invisible(text: Str) -> Text {
  var visible = ""
  for char in text.chars {
    if char.is_unsafe_to_print() or not unicode.is_default_ignorable(char) {
      visible.push_char(char)
    }
  }

  visible
}
