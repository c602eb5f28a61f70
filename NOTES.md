# Notes

## Rules that must always hold
1. I get back every pixel that I packed, whatever was on the screen, and even where it differs from the last by one level in one pixel.
2. A character that has been learned once is recognized in other colors, and then costs me only a number, a position, its colors and any corrections. README.md gives the kinds of text that this isn't promised for.
3. A known mask is reused only when it and its corrections cost less than the plain pixels.
4. The dictionary never takes more memory than I allowed it.
5. A full screen packs within a second, with a screen allowance or without.
6. Damaged bytes are refused. They never give me a wrong picture or crash my program.
7. A page of subpixel text never costs me much more than it did in the first format. With the default memory limit, and at any size up to 4K, that's at most a tenth more plus 10,000 bytes, alone or as any page of a series, even of prices in colored fields. It doesn't cover letters of 90 px or more, barely visible text, text that overruns its fields, a board with more characters in more colors than the dictionary holds, or what a wallpaper or a photograph adds.
8. With an allowance that holds it, an unchanged screen of up to 4K costs at most 256 bytes.
9. Neither end keeps more of the last screen than I allowed.
10. A screen that I'm told started a series opens alone, even with no allowance, and the rest of its series then opens in order.
11. With an allowance, an area that stays still costs next to nothing, whatever changes beside it. With the default memory limit, a later screen takes at most a tenth more than it would with that area blank throughout, plus 2% of what the area takes alone. Those sizes aren't guaranteed, and I accept the exceptions that README.md gives.

## Other rules
These are the ones that neither SPEC.md nor README.md gives.

- Rule 3 is judged cell by cell, and not for a whole screen. The plain pixels cost what the same cell would if it were predicted from its neighbors, at the same point in the same screen, on the background that's around it. For a cell that takes another's place, that's taken to be its rendition's.
- Speed may cost a few bytes, but no more than rule 7 allows. A screen gets five tries at its second, and no more.
- To keep within the second, a 4K screen gets about 200,000 cells, and unfamiliar ones may cover about half of it. Each strip has an equal share of that, and the rest is coded as plain pixels. Copies of an unfamiliar cell count toward that half only if the dictionary has no room to remember them all.
- If a screen has a great many marks that nearly match known masks, the packer stops looking for masks partway down it, and sooner on a page. Later characters in new colors are then learned again, or coded as plain pixels.
- A screen is a page if about a quarter or more of its text has subpixel smoothing, or of the text that differs from the kept screen's. That's in any order or direction of subpixels, and text in which only one channel changes, such as green on black, counts too. It isn't a page if nearly all its text is lifted, and either most cells have stayed in the parts that changed or there are few different ones. So a subpixel board may be a page when most prices change at once, even if that makes it a little larger. Once the dictionary has over 4,095 masks, one screen of any text may be a page too.
- The memory limit also covers where the last screen's characters were. That takes an eighth of it, which by default is room for about 128,000. Any others are found afresh on each screen.
- The dictionary forgets only between screens. If a screen fills a table that was already over half full, it's packed again after forgetting the renditions, or the masks too if they're what ran out. If that happens after about 250,000 pixels of a 4K screen's unfamiliar characters, there's no time to start again, so the next screen forgets instead. A page forgets only if about a sixteenth of it or more lacks room, and that's more than it would have to learn again. It then always starts again. New characters that don't fit are coded as plain pixels.
- Pixels are taken from the last screen only where that saves bytes, so `pixels_taken` may be well under what stayed. Characters that lie wholly in them aren't in `counts`, apart from a few that are coded again at the top of a strip. One that's partly taken is counted if it's coded as a character.
- The bound on a whole series comes first where it clashes with taking what scrolled, or the scattered prices that stayed, but not a still area as in rule 11. On a board where many prices change at once, characters that stayed or scrolled may be coded as with no allowance, as when the dictionary has just forgotten them.
- On an idle display of enlarged text, a change of one pixel may go on costing about 1% of the screen alone.
- A series' length counts its first screen, unchanged screens and screens of any size. The count begins again at each screen that starts a series, whether that's on time, late or after a restart, and restarting twice in a row is the same as once. `started_series` is false until a screen is packed, and changes only when another is.
- A series may mix STC2 and its extensions, but the first format with none of them.
- An unpacker refuses a screen with more than one cell for every 20 pixels, counting a smaller screen as a 4K one. That's twice what a packer lifts.
