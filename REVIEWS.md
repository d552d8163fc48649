# Reviews

## 2027-01-09, at f999455

I played the page in Chromium, by mouse, touch and keys, in windows from 390 by 800 to 1920 by 1080.
Home is the ticket's tower: Dewdrop House with filth 9 at the top left and wall below it.

- Edits between flings, in mid-fling, down to no fling, and as the last fling lands. Two tabs that
  rename, edit, delete and rebuild one tower. Save, Keep, Fling and Try again pressed twice.
- Names of 24 and 25 emoji, Hebrew, markup and odd spaces, through Save, a link and a reload. Links
  that are pasted in mid-shift or damaged, and Back.
- An edit with the browser's storage full. The page says so, and a reload brings the old tower back.
- 3,456 specks with 20 towers, edited during each of four flings. In every frame the specks cleaned
  matched those on the feet and rinsed, and no foot had over 100. The median frame took 17 ms.
- 1.5 million random flings, on the six towers and random designs, in a native build of the rules.
  All reached the street, the slowest in 33 seconds.

I found no fault in the rules of play, and two small bugs in the page.

### Bugs

1. **Pressing Save twice changes the shift that carries on.** In a 1280 by 800 window, fling once at
   Home, Edit it, rename it "Flat" and double-click the middle of Save.
   - Right: Force stays at 40, and the next fling brings it to 169 specks. README.md says that the aim
     stays as it was, and this is the ticket's case 1.
   - Seen: Force becomes 65, and the next fling brings it to 220. The six other monitor sizes that I
     tried kept their Force.
   - By keys, put the focus on Save and press Enter twice, 120 ms apart. There should still be 4
     flings. The toy is thrown, and there are 3.
2. **Back takes a link out of the address while its tower stays on show.** Open the game, paste a
   link to Home over its address, press Back, and reload.
   - Right: the address and the tower agree. README.md says that "a link stays in the address while
     its tower is on show, so a reload comes back to it".
   - Seen: after Back, the friend's tower is still on show, but the address has no link. The reload
     opens Dewdrop House.

### For the owner to decide

- **A shift can earn a star and leave no best.** This is README.md's question, and it departs from the
  ticket's "its best follows the score". At Home, fling, rinse, and edit it to 0 rinses. Then fling
  as Tuck, Stilts, Crab and Star, at force 90. The verdict gives 48% and a star, but Home's best is
  20%, with 0 rinses and with 3. The panel warns only once the next fling picks something up. The
  verdict doesn't mention it, and by then no edit can make the score count.
- **The last fling can land unseen behind the builder.** At Home, throw the fifth fling, press Edit,
  set 7 flings, and Save after the toy is down. The shift's 245 specks are dropped with no question
  and no verdict, though its 32% stays on record for the old design. The ticket allows this, since the
  shift was over, but the builder gives no sign of that.
- **One unreadable score hides them all.** With bests at Home and Dewdrop House, I changed Dewdrop's
  to 101 in the browser's storage. After a reload, Home had no best either, and the page said nothing.
  I found no way to get there by playing. A tower or a pose that can't be read costs nothing else.
