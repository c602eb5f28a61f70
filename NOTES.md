# Notes

## Rules that must always hold
1. I get back every pixel that I packed, whatever was on the screen, and even where it differs from the last by one level in one pixel.
2. A character that has been learned once is recognized in other colors, and then costs me only a number, a position, its colors and any corrections.
3. A known mask is reused only when it and its corrections cost less than the plain pixels.
4. The dictionary never takes more memory than I allowed it.
5. A full screen packs within a second, with a screen allowance or without.
6. Damaged bytes are refused. They never give me a wrong picture or crash my program.
7. A page of subpixel text never costs me much more than it did in the first format. With the default memory limit, and at any size up to 4K, that's at most a tenth more plus 10,000 bytes, alone or as any page of a series, even of prices in colored fields. It doesn't cover letters of 90 px or more, barely visible text, text that overruns its fields, a board with more characters in more colors than the dictionary holds, or what a wallpaper or a photograph adds.
8. With an allowance that holds it, an unchanged screen of up to 4K costs at most 256 bytes.
9. Neither end keeps more of the last screen than I allowed.
10. A screen that I'm told started a series opens alone, even with no allowance, and the rest of its series then opens in order.
11. With an allowance, an area that stays still costs next to nothing, whatever changes beside it. With the default memory limit, a later screen takes at most a tenth more than it would with that area blank throughout, plus 2% of what the area takes alone. Those sizes are tested and not guaranteed, and I accept the exceptions that README.md gives.

## Other rules
- A full screen is 3840 × 2160, and a larger one takes longer in proportion. A pixel is three bytes, with no alpha channel. The caller picks the memory limit.
- Speed may cost a few bytes, but no more than rule 7 allows. The tests that time a screen try it five times, and get no more tries.
- Rule 3 is judged cell by cell, and not for a whole screen. The plain pixels cost what the same cell would if it were predicted from its neighbors, at the same point in the same screen, on the background that's around it. For a cell that takes another's place, that's taken to be its rendition's.
- Someone who mends the checksums may pass off another screen, or the same pixels in another shape, but may never crash an unpacker.
- Rule 2 isn't promised for faint text, or for renderers that blend in linear light. Both are restored exactly.
- A screen may be from 0 to 65,535 pixels wide and high, and a memory limit or a screen allowance from 0 bytes to just under 4 GiB. A series length may be from 0 to 4,294,967,295 screens.
- The same screens, restarts, limit, allowance and series length always give the same bytes, on any number of cores.
- Screens that were packed earlier must still unpack, in either format. Any change to the models in codec/, or to what the dictionary keeps, is a change of format. A series may mix STC2 and its extensions, but the first format with none of them.
- A character may be learned again if it overlaps its neighbor, or if it's drawn at another fraction of a pixel.
- Text with subpixel smoothing is restored exactly, but may be recognized only in colors that it has already appeared in.
- A screen is a page if about a quarter or more of its text has subpixel smoothing, or of the text that differs from the kept screen's. That's in any order or direction of subpixels. Text in which only one channel changes, such as green on black, counts too. But it isn't a page if nearly all its text is lifted, and either most cells have stayed in the parts that changed or there are few different ones. Once the dictionary has over 4,095 masks, one screen of any text may be packed as a page too.
- A subpixel board may count as a page when most prices change at once, even if that makes it a little larger.
- Text on a gradient or a picture, and any mark over 96 pixels high or 256 wide, is coded as plain pixels.
- The memory limit also covers where the last screen's characters were. That takes an eighth of it, which by default is room for about 128,000. Any others are found afresh on each screen.
- The dictionary forgets only between screens. If a screen fills a table that was already over half full, it's packed again after forgetting the renditions, or the masks too if they're what ran out. If that happens after about 250,000 pixels of a 4K screen's unfamiliar characters, there's no time to start again, so the next screen forgets instead. A page forgets only if about a sixteenth of it or more lacks room, and that's more than it would have to learn again. It then always starts again. New characters that don't fit are coded as plain pixels.
- To keep within the second, a 4K screen gets about 200,000 cells, and unfamiliar ones may cover about half of it. Each strip has an equal share of that. The rest is coded as plain pixels. Copies of an unfamiliar cell count toward that half only if the dictionary has no room to remember them all.
- If a screen has a great many marks that nearly match known masks, the packer stops looking for masks partway down it, and sooner on a page. Later characters in new colors are then learned again, or coded as plain pixels.
- An unpacker has no limit on pixels unless I give it one.
- An unpacker refuses a screen with more than one cell for every 20 pixels, counting a smaller screen as a 4K one. That's twice what a packer lifts.
- Each end keeps the last screen if its pixels fit in the allowance, at three bytes each. The allocator may round that up to a page. The next may take pixels from it only if it has the same width and height, and is in the same series.
- Panes of 256 × 128 or more cost next to nothing if they scrolled up, down, left or right by up to half their size, at least eight on a screen, even under grid lines or with a few prices changed. Characters in changed areas are still recognized in any colors.
- On an idle display of enlarged text, a change of one pixel may go on costing about 1% of the screen alone.
- With the default memory limit, a later screen of a board of prices takes at most a tenth more than it does alone, plus 2,000 bytes, with an allowance or without, however many prices change. That's tested and not guaranteed.
- A whole series is at most 2%, plus 100 bytes a screen, larger than the same series with no allowance, if both are cut at the same screens. That's tested and not guaranteed. A rare series misses it, and I accept that.
- That bound comes first where it clashes with taking what scrolled, or the scattered prices that stayed, but not a still area as in rule 11. On a board where many prices change at once, characters that stayed or scrolled may be coded as with no allowance, as when the dictionary has just forgotten them.
- Once a series has as many screens as the series length, the next screen starts a new one. The count includes the first screen, and screens of any size. A length of 0 means that a series goes on until I restart it.
- Rule 8 comes first where it clashes with that. An unchanged screen of up to 4K's pixels, which the allowance holds, stays in the old series if it would take over 256 bytes alone. The next screen that differs then starts a series, and the count begins there. I can restart an idle display by hand.
- My own restart takes effect at the next screen, even an unchanged one, and the count begins again there. Restarting twice in a row is the same as once.
- A packer tells me whether the screen that it last packed started a series, with a length or without. That's false before it has packed any, and changes only when it packs another.
- An unpacker whose allowance is too small refuses a screen that takes pixels, and says how many bytes it needs. The rest of that series is refused too, even screens that take none, and it picks up at the next screen that starts one.
- A refused screen doesn't lose an Unpacker's place in its series or its kept screen, unless the damage was hidden behind a matching checksum. Then only the first screen of a series is accepted.
