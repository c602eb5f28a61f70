# Notes

## Open questions
- **How large is "a full screen"?** SPEC.md doesn't say. We take it to be 3840 × 2160.
- **What is the dictionary's memory limit?** SPEC.md gives no number, so the caller chooses it.

## Rules that must always hold
1. I get back every pixel that I packed, whatever was on the screen.
2. A character that has been learned once is recognized in other colors, and then costs me only a few bits.
3. A known mask is reused only when it and its corrections cost less than the plain pixels.
4. The dictionary never takes more memory than I allowed it.
5. A full screen packs within a second.
6. Damaged bytes are refused. They never give me a wrong picture or crash my program.
