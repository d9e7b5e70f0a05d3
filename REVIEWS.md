# Reviews

## 2027-01-07, at 67fbe32
**No bug found.** All of this was tried on the built server.

- 13,500 random writes, withdrawals and keeps in 150 tied poems, against a separate model written from
  README.md. Lines, ties, pages of fits and soundness all agreed, and were the same after a kill.
- Odd text (both I's, split accents, hyphens, dashes, apostrophes, invisible characters), odd names,
  bad JSON, and numbers and cursors at their limits.
- A stranger, a dismissed poet, another circle's host, wrong join codes and repeated idempotency keys.
- Twelve writers at once through six kills, which lost nothing that was acknowledged, and 200 races of
  a keep against a withdrawal, of which exactly one won each time.
- Data reached through a link, opened by a second server, replaced while in use, and cut short.
- 100 tied stanzas with 200 variants of each line in the last, in six kinds of text. The slowest reply
  took 0.4 s, or 0.05 s with ordinary lines. With 24 such reads at once, all were answered.

### For the owner to decide
Each of these follows a rule as it's written, or the server library, but could hurt a poet.

1. **A poet can't always take their words back.** Bora's variant gets 409 `in_reading` while the host
   keeps it, which is the open question in NOTES.md. If the host dismisses him, he gets 404 and she gets
   403 `not_poet`, so nobody can withdraw any line of his, and the circle still sees them.
2. **Withdrawn words can reach someone other than their poet.** Ayşe keeps `[1,1,1,1]` with an
   idempotency key, and then keeps `[1,1,2,1]`. Bora withdraws line 3's variant 1. Repeating her first
   request gets 200 with "Sen gelince sevdiğin" in it, though that's no longer the kept reading. The
   words also stay in the saved data.
3. **An elided refrain passes for a rhyme.** In meter `[8]`, "Bilmem ki ben ne eyleyim" and "Sensiz
   burda ben n'eyleyim" have no refrain, and are sound on the ending "eyleyim", since an apostrophe
   divides nothing. In `[4,3]`, "Bahçelerde su'olsun" and "Bahçelerde su-ol-sun" are each sound with
   "Dallarında tül olsun", on nothing but "olsun". The second is the limit that README.md gives.
4. **A character that can't be sounded out can make a false tie.** With patterns `xxxB`, `xxxB`, keep
   "Bahçelerde su olsun" in stanza 1, with a zero-width space in place of its last space. Stanza 2's
   "Dallarında tül olsun" then holds its tie on the ending "olsun", and that stanza is marked sound.
   Likewise "kafé" is the same line as "kaf", and an ı with a combining dot, which looks like i, rhymes
   as ı. The odd line's own stanza isn't sound, so the poem never is.
5. **A line can be full with nothing on offer.** Four poets each write and withdraw 50 variants of a
   line. Every new one then gets 409, so that stanza can never have a reading, nor the poem be sound.
6. **After a crash, a data file that's cut short still opens.** Write 40 variants, kill the server, and
   cut the larger of state.0 and state.1 to 7,000 bytes, as a broken copy might. It starts with 8
   variants, and only logs that it dropped 17 bytes. After a clean stop, it refuses a file that's cut.
