// Shows words, with the letters that the river changed picked out.
import diff

// Shows a word, and marks the letters that it doesn't share with `other`, if there is one.
pub view Spelling(word: Str, other: Str? = none) {
  <span class="spelling">
    if word.is_empty() { <i>"silence"</i> }
    for i, letter in compare(word, other else word) key i {
      if letter.is_shared { "{letter.char}" } else { <mark>"{letter.char}"</mark> }
    }
  </span>
}

// A word as it was whispered and as it was heard.
pub view Echo(said: Str, heard: Str) {
  <span class="echo">
    <span class="said"><Spelling word={said} other={heard}/></span>
    <span class="arrow">" → "</span>
    <Spelling word={heard} other={said}/>
  </span>
}

data Letter { char: Char, is_shared: Bool }

fn compare(word: Str, other: Str) -> List<Letter> {
  diff.items(word.bytes, other.bytes).filter_map(step => match step {
    :same(at, _) => Letter { char: Char(word[at]), is_shared: true }
    :removed(at) => Letter { char: Char(word[at]), is_shared: false }
    :added(_) => none
  })
}
