# Reviews

## 2027-01-09, at f999455

I played the page in Chromium, by mouse, touch and keys, in windows from 390 by 800 to 1920 by 1080.
Home is the ticket's tower: Dewdrop House with filth 9 at the top left and wall below it.

- Edits between flings, in mid-fling, down to no fling, and as the last fling lands. Two tabs that
  rename, edit, delete and rebuild one tower. Save, Keep, Fling and Try again pressed twice.
- Names of 24 and 25 emoji, Hebrew, markup and odd spaces, through Save, a link and a reload. Links
  that are pasted in mid-shift or damaged, and Back.
- An edit with the browser's storage full. The page says so, and a reload brings the old tower back.
- 3,456 specks with 20 towers, edited during each of four flings. In every frame the specks cleaned
  matched those on the feet and rinsed, and no foot had over 100. The median frame took 17 ms.
- 1.5 million random flings, on the six towers and random designs, in a native build of the rules.
  All reached the street, the slowest in 33 seconds.

I found no fault in the rules of play, and two small bugs in the page.

### Bugs

1. **Pressing Save twice changes the shift that carries on.** In a 1280 by 800 window, fling once at
   Home, Edit it, rename it "Flat" and double-click the middle of Save.
   - Right: Force stays at 40, and the next fling brings it to 169 specks. README.md says that the aim
     stays as it was, and this is the ticket's case 1.
   - Seen: Force becomes 65, and the next fling brings it to 220. The six other monitor sizes that I
     tried kept their Force.
   - By keys, put the focus on Save and press Enter twice, 120 ms apart. There should still be 4
     flings. The toy is thrown, and there are 3.
2. **Back takes a link out of the address while its tower stays on show.** Open the game, paste a
   link to Home over its address, press Back, and reload.
   - Right: the address and the tower agree. README.md says that "a link stays in the address while
     its tower is on show, so a reload comes back to it".
   - Seen: after Back, the friend's tower is still on show, but the address has no link. The reload
     opens Dewdrop House.

### For the owner to decide

- **A shift can earn a star and leave no best.** This is README.md's question, and it departs from the
  ticket's "its best follows the score". At Home, fling, rinse, and edit it to 0 rinses. Then fling
  as Tuck, Stilts, Crab and Star, at force 90. The verdict gives 48% and a star, but Home's best is
  20%, with 0 rinses and with 3. The panel warns only once the next fling picks something up. The
  verdict doesn't mention it, and by then no edit can make the score count.
- **The last fling can land unseen behind the builder.** At Home, throw the fifth fling, press Edit,
  set 7 flings, and Save after the toy is down. The shift's 245 specks are dropped with no question
  and no verdict, though its 32% stays on record for the old design. The ticket allows this, since the
  shift was over, but the builder gives no sign of that.
- **One unreadable score hides them all.** With bests at Home and Dewdrop House, I changed Dewdrop's
  to 101 in the browser's storage. After a reload, Home had no best either, and the page said nothing.
  I found no way to get there by playing. A tower or a pose that can't be read costs nothing else.

## 2027-01-09, a second look, at 3ed0751

The code hasn't changed since the review above, so I looked elsewhere. I played the built site in
Chromium, by mouse, touch and keys. Home is the same tower as above.

- What the browser can do to the page: a graphics reset, a restart, Back to a page that it had put
  aside while another tab saved, site data cleared in mid-shift or blocked, and a refused clipboard.
- High contrast, dark mode, large type, Caps Lock, a name typed through an input method, and long
  names in windows from 320 by 480 and 560 by 280 up.
- Edit, Build and Delete pressed twice, in 12 window sizes, and Edit and Delete down a list of five
  towers on four phones. A link pasted over Help, Share, the builder and each question.
- The proved rules, in the built page. Of 400 random links, it opened just the 163 that my own check
  of the rules allowed. 150 surprises were all different and legal. In six flings, a tick at a time,
  the gauges never showed two feet giving way at once, or any but the worst off peeling.
- A tower cleaned to 100% with flings to spare.

I found no fault in the rules of play, and four bugs in the page.

### Bugs

1. **Tapping Edit twice repaints the tower.** On a 390 by 844 touch screen, fling once at Home. Save
   three more towers, and decline to leave each time. Scroll to the end of the page, and tap Home's
   Edit twice, 150 ms apart. Rename it "Flat", and Save.
   - Right: the builder opens with Home as it was saved. Only the name has been changed, so the shift
     carries on with 159 of 760 specks, and Flat's best is 20%, as in the ticket's case 1.
   - Seen: the builder opens with 800 specks, and the sky at floor 2, bay 1 is now filth 5. Save
     stores that over Home, and asks to drop the shift. Whatever the answer, Flat has no best until
     the player finds that bay and paints it back.
   - It depends on where Edit lies on the screen. At 375 by 553, the first of five towers went from 3
     rinses to 0. With just one tower, no window that I tried changed the design.
2. **After a graphics reset, the dirt is invisible.** Open the game with an accelerated canvas, and
   have the browser restart its graphics process, as it does after a driver's fault. I used DevTools'
   `Browser.crashGpuProcess`, with SwiftShader standing in for a graphics card.
   - Right: the canvas shows the specks that are left, as README.md says, since the player aims by them.
   - Seen: all else is drawn again, but Dewdrop House looks spotless at "0 of 688 specks". In
     mid-shift, the next fling brought dirt back only on the panes that it crossed. Both outer columns
     still looked clean, though nothing had touched them. Restart brings it all back.
3. **In high contrast, stars that weren't earned look earned, and there are no gauges.** Turn on forced
   colors (I used DevTools' emulation), and end a shift at 20%.
   - Right: the verdict shows none of its three stars as earned, nor does a job that hasn't been
     played. The bars show each foot's grip.
   - Seen: the verdict and all six jobs have three solid stars in the color of the text. The five
     gauges and the score's bar are blank, though the hint still says "A bar is a foot's grip".
4. **A link that's pasted while a question is showing can be dropped without a word.** Fling once at
   Home, press its Delete, and paste a friend's link over the address before answering.
   - Right: it asks whether to leave the shift. README.md says that a link "that's pasted in during a
     shift asks first", and it does so over Restart's question.
   - Seen: the question closes, no other comes, and the link goes from the address. The same happens
     over the builder's "Close without saving?". Nothing else is lost, and a second paste works.

### For the owner to decide

- **Surprise me replaces hand-painted work, with no question and no undo.** Close asks before it drops
  the same work. In Edit, Surprise me and Save overwrite the saved tower, and the question that follows
  in mid-shift still says "Your best score is kept", though the list now shows none.
- **A click on a foot that slips by one pixel replaces Mine.** Make a pose, choose Tuck, press a little
  off the yellow foot's middle, and move one pixel. The foot jumps to the pointer, 10 degrees in my
  try, and that pose is saved over Mine. README.md allows it, but the old Mine can't be brought back.
- **A name can be invisible.** A lone zero-width space (U+200B) or Hangul filler (U+3164) is saved as a
  name, where three spaces are refused.
