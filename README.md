# Turkish Syllable Verse Circle

An HTTP service where a circle of poets writes Turkish folk-style poems together.
