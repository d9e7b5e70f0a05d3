# Notes

## Open questions about the spec
1. **Is a repeated suffix a refrain?** A *redif* can be a suffix as well as a word, but telling a
   suffix from a stem takes a dictionary. Only whole words are set aside, so "geliyor" and "yazıyor"
   rhyme. For the same reason a pun (*cinas*) that is spelled like its partner counts as a refrain.
2. **Does a line rhyme with itself?** Here it doesn't, since nothing is left once the refrain is set
   aside. A stanza that repeats a whole line (*nakarat*) can mark one of the two as free, with `x`.
3. **Should rhyme carry across stanzas,** as the last lines of a *koşma* do? The spec judges a
   stanza, so each is judged alone.
4. **May the host keep a reading that isn't sound?** Here they may, and it's marked as not sound.
5. **Does a rewrite replace the line that it rewrites?** Here it never does, whether or not a rival
   rewrite was made at the same time. So nothing can be edited or deleted, and nor can an account.

## Rules that must always hold
1. A line that I wrote is never lost or altered, whoever writes after me or at the same moment.
2. A stanza is marked sound only when all four lines meet the meter and rhyme together.
3. Every combination that fits is shown, and none that doesn't.
4. A word that is merely repeated never passes for a rhyme.
5. Dotted and dotless I are never taken for each other.
6. Only our host chooses the reading that we keep, and no later line changes it.
7. Nobody outside our circle reads or writes our poems.
