# Notes

## Open questions
- **How large is "a full screen"?** SPEC.md doesn't say. We take it to be 3840 × 2160. A larger one takes longer in proportion.
- **What is the dictionary's memory limit?** SPEC.md gives no number, so the caller chooses it.
- **What do "the plain pixels" cost?** We take it to be what the same cell would cost if it were predicted from its neighbors, at the same point in the same screen, on the background that's around it. (For a cell that takes another's place, that's taken to be its rendition's.) The choice is made cell by cell, so it doesn't promise the smallest whole screen. On random specks, cells can cost more than predicting the whole screen would. It can also miss a saving that only shows over many cells: a screen of nothing but known dots can take ten or a hundred times the bytes, because no one dot repays the cost of naming its ink. Should the rule be for a whole screen instead?
- **May speed cost bytes?** The owner asked for time and then memory, and said nothing of size. We took it that it may, so there's a second format. It's smaller on boards of prices, larger on photographs and clutter, and over twice as large on some pages of subpixel text, as README.md shows.
- **Does "damaged" include forged?** We take it that no bytes at all may crash an unpacker. But the checksums are CRCs, so someone who mends them can pass off another screen, just as they could by packing one. That includes giving the same pixels another width and height. Only a keyed signature would stop it.
- **Does "any pair of colors" cover faint text, and renderers that blend in linear light?** Both are restored exactly, but often aren't recognized. Below a contrast of 128 levels an edge can round away, which leaves another shape: over 130 made-up fonts, that missed under 1% of the characters at a contrast of 64, 5% at 32 and 21% at 8. Blending with a gamma of 2.2 changes the shape with the colors, and of 19 characters learned in white on black, none was recognized in black on white. Such a character is paid for again, at worst once for each pair of colors. Recognizing the second kind would take a new format.
- **Do screenshots have an alpha channel?** We assume not. A pixel is three bytes.

## Rules that must always hold
1. I get back every pixel that I packed, whatever was on the screen.
2. A character that has been learned once is recognized in other colors, and then costs me only a number, a position, its colors and any corrections.
3. A known mask is reused only when it and its corrections cost less than the plain pixels.
4. The dictionary never takes more memory than I allowed it.
5. A full screen packs within a second.
6. Damaged bytes are refused. They never give me a wrong picture or crash my program.

## Other rules
- A screen may be from 0 to 65,535 pixels wide and high, and a memory limit from 0 bytes to just under 4 GiB.
- The same screens and limit always give the same bytes, on any number of cores.
- Screens that were packed earlier must still unpack, in either format. Any change to the models in codec/, or to what the dictionary keeps, is a change of format. A series is in one format throughout.
- A character may be learned again if it's so faint that an edge rounds away, if it overlaps its neighbor, or if it's drawn at another fraction of a pixel.
- Text with subpixel smoothing is restored exactly, but is mostly recognized only in colors that it has already appeared in.
- Text on a gradient or a picture, and any mark over 96 pixels high or 256 wide, is coded as plain pixels.
- The memory limit also covers where the last screen's characters were. That takes an eighth of it, which by default is room for about 128,000. Any others are found afresh on each screen.
- The dictionary forgets only between screens. If a screen fills a table that was already over half full, it's packed again after forgetting the renditions, or the masks too if they're what ran out. If that happens after about 250,000 pixels of a 4K screen's unfamiliar characters, there's no time to start again, so the next screen forgets instead. New characters that don't fit are coded as plain pixels.
- To keep within the second, a 4K screen gets about 200,000 cells, and unfamiliar ones may cover about half of it. Each strip has an equal share of that. The rest is coded as plain pixels. Copies of an unfamiliar cell count toward that half only if the dictionary has no room to remember them all.
- If a screen has a great many marks that nearly match known masks, the packer stops looking for masks partway down it. Later characters in new colors are then learned again, or coded as plain pixels.
- An unpacker refuses a screen with more than one cell for every 20 pixels, counting a smaller screen as a 4K one. That's twice what a packer lifts.
- A refused screen doesn't lose an Unpacker's place in its series, unless the damage was hidden behind a matching checksum. Then only the first screen of a series is accepted.
