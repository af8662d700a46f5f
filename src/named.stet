// Finds the strings that a table or a list points at. Those are surely text, however short they
// are, so a word that spells an address with their bytes does so by luck.
import ./pointers { Pointer }
import ./survey { Survey, is_part_of_string }

// Whether the byte at `at` is in a string that one of these tables or lists points at.
pub spec fn is_named(cited: [Pointer], survey: Survey, at: Int) -> Bool {
  opaque
  any pointer in cited {
    pointer.support is :table | :list
      and survey.strings.has(pointer.target)
      and is_part_of_string(survey.image, pointer.target, at)
  }
}
