// Which characters someone would look beside, to find one that has moved.
import unicode

// Resemblances that Unicode's decompositions don't give. In each word, the first character is the
// one that the others resemble. Capitals follow their small letters.
const families = """
  aæªα bβ c©¢ dðđδ e€əɛε fƒφ gγ hħη iıι kĸκ lł£λ mμ nŋν oøœɔ°ο p¶π r®₹₽ρ sß§σς tþŧτ uυ vˇ w₩ω
  x×χ y¥ zʒζ
  гґғ дђ еє иі кқ лљ нњң оө уүұ хҳһ цџ чћ
  !¡ ?¿ '‘’‚´′ "“”„¨\u{02dd}\u{2033} <«‹≤← >»›≥→ -–—−¬¯ +± /|÷\\ =≠≈ .>·•˙ ,<¸˛ |¦ $¤ %‰ *†‡ ^↑ ([\{ )]}
  """

fn index_families() -> Map<Char, Char> {
  var heads = Map<Char, Char>()
  for family in families.words() {
    members = family.char_list()
    for member in members[1..] { heads[member] = members[0] }
  }

  heads
}

const family_heads = index_families()

// Takes off the last accent, or else turns a form such as ² or ﬁ into its first ordinary character.
fn decomposed(character: Char) -> Char? {
  var parts = unicode.nfd("{character}")
  if parts.char_count() > 1 {
    _ = parts.pop()
    return unicode.nfc(parts).chars.first()
  }

  // An accent by itself decomposes into a space and a mark, but doesn't resemble a space.
  first = try unicode.nfkc(parts).chars.first()
  if first == character or (first == ' ' and not character.is_space()) { none } else { first }
}

fn simpler(character: Char) -> Char? {
  if family_heads.get(character) is some(head) { return head }
  decomposed(character) else family_heads.get(unicode.lower_char(character)).map(unicode.upper_char)
}

// Lists the closest first. That's the letter's other case, so that the two end up on one key.
pub fn lookalikes(character: Char) -> List<Char> {
  var found: List<Char> = [character]
  found.push_unique(unicode.lower_char(character))
  found.push_unique(unicode.upper_char(character))

  var current = character
  while simpler(current) is some(next) and not found.has(next) {
    found.push(next)
    current = next
  }

  found.split_off(1)
}
