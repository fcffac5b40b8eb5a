# Reviews

Each review describes the page as it was then. Of their bugs, only the first review's second, an old message that can be sent again, is still open. README.md has today's rules, which also settle the first two questions about Send now.

## 8 January 2027, at 0ea154b

I drove the built page in Chromium. Times are UTC, which was also the device's clock.

**Tried, and found right:** Send now by a double click, a double tap and a held Enter, in two tabs, after a reload, across a change of the clocks, and mixed with stopping, deleting, adding and their Undos. Seventy random drafts, over all channels and choices, matched a separate model, both in who hears and after Send now. By hand I checked suggestions, with @oncall under Urgent, and cut, paste, composing and a 320 px screen. I also tried some 160 pieces of prose, long pastes and full storage, which gave most of what follows.

### Bugs

1. **A mention straight after some emoji notifies nobody, with no warning.**
   - Input: in #incidents at 01:00 on 2 March 2027, with Urgent, type `⚠️@oncall checkout is down` and send it. The emoji is U+26A0 U+FE0F.
   - Right: the four on call are notified, two of them woken, as they are for `🚨@oncall checkout is down`. README.md says that a whole name counts wherever it stands, and takes an at sign for an email address only after a word.
   - Seen: no offers, no chip and no "only text" hint. The headline says that nobody will be notified, and the receipt says "Notified nobody". It's the same after ‼️, ❤️, ➡️, ☎️ and 1️⃣, but not after ✅ or 🎉.
   - It goes the other way too. `⚠️'page @oncall first' says the runbook` would notify four and wake two, though SPEC.md says that a quoted mention notifies no one. With 🚨, all four are Only quoted.

2. **An old message that was sent at once can be sent again, if the clock is set back.** This is rare, since it takes a message from a version before 9e8218d.
   - Input: put this in local storage as `history`, and open the page at 09:00 on 1 March 2027, where it reads "Notified 1 person: Priya Nair". Set the clock to 08:40 and reload.

         {"posts":[{"id":1,"channel":"launch","cells":[{"chip":{"person":"priya"}}],"at":"2027-03-01T08:50:12.345Z","notified":["priya"]}],"newcomers":[]}

   - Right: no Send now. README.md says that setting the clock back "never gives the button to a message that you sent at once".
   - Seen: it has the button. A press dates it 08:40 and notifies Priya again.

### For the owner to decide

README.md gives or allows each of these, but they could hurt someone.

- **Should Send now reach people who are quiet at the press?** The ticket says that everyone on the receipt is notified there and then. Schedule `@Mei Tanaka` for 21:00 with Urgent, and press Send now at 09:00. She waits until 20:00. Nothing says so before the press, nothing offers to wake her, and there's no Undo.
- **Does a yes to waking someone hold for any hour?** Agree to wake Priya at 06:30 her time, and press Send now at 03:00 her time. She's woken, and you aren't asked again.
- **May a clock that's set back repeat a scheduled message?** One for 10:00 goes out, the clock goes back to 09:30, and Send now notifies Priya again. The ticket leaves receipts to the device's clock, but also says that nobody is notified twice.
- **Should choosing Urgent warn that @oncall was replaced?** In #incidents at 01:00, with Notify later, take @security for `@oncall @Yusuf Demir`, and then choose Urgent. Three of the four on call are left out.
- **These notify, though they look quoted or like code:** `'24 hours left, ask @oncall for the keys' he said`, `“ask @oncall “ he said`, `’ask @web’`, `• > @web`, and `@support@vendor.com`. So does a block of tildes that opens after a list marker, as in `- ~~~`, and its closing line then silences the rest of the message.
- **These notify nobody, with no hint:** `请@oncall 看一下`, `＠web`, `Node.js/@web`, and a name that follows a block's closing backticks on their line, when they hug the code or another block comes later.
- **These are taken for quotations:** `:'( @oncall the users' carts`, `>50% of carts fail, @web`, and all that's between an unclosed `"` and a quoted word in a later paragraph.
- **Is a limit on length wanted?** With `{"a":"b","@type":"x"},` repeated to 40 KB, a keystroke takes 4 seconds, and at 150 KB it takes 50. Prose or a log of 150 KB takes 2.

## 8 January 2027, at 92d1c92

A second look at the same code, in Chromium, mostly at what the page itself does to a draft. The two bugs above are still open. Times are UTC, which was also the device's clock, and ⏎ is a press of Enter that picks the first offer.

**Tried, and found right:** double clicks and taps on Add, Delete, Stop the rest, an urgent Send, offers, hints and the directory, and a held Ctrl+Enter. Dragging a namesake's chip, selecting with Shift, deleting by words, and Ctrl+Z on a Russian keyboard. Control characters and broken emoji through a send and a reload, blocked storage, and a thread of 2,000 messages. The drawing lines up with the field in Hebrew, Arabic, tabs and wrapped lines. I tried the chart's times with the device in five other zones, on nights when the clocks change and at New Year. Of 1,120 picks between pairs of marks, 1,040 changed the count as their offer said, and the rest are bug 1.

### Bugs

1. **Picking an offer at the end of a quotation can silence a later @oncall, or wake a quoted one.**
   - Input: in #incidents at 01:00 on 2 March 2027, with Urgent, type `The runbook says "ask @pri⏎"... @oncall please check the "refunds" queue` and send it.
   - Right: the four on call are notified, two of them woken, since @oncall is in neither quotation. That's what happens if `@Priya Nair` is typed in full instead.
   - Seen: all four are Only quoted, and the receipt says "Notified nobody". It's the same with single or curly marks, and with `…`, `—` or `*` in place of the three full stops. One full stop is fine.
   - It goes the other way too. In `The runbook says »page «... but not yet`, type `@onc` before the `«`. The offer says Only quoted, but picking it would notify four and wake two. SPEC.md says that a quoted mention notifies no one, and README.md that an offer says how many more it would notify. Swedish `”…”` does the same.

2. **A click on a window can take away everyone else who was to be notified.**
   - Input: in the same channel, at the same time and with Urgent, type `The bank says "try again." @oncall please check the "refunds" queue`, which would notify four. Put the caret straight after `again."`, click Priya's window, and send.
   - Right: five are notified, as they are with the caret one place to the right. README.md says that a window only adds.
   - Seen: all five are Only quoted, and the receipt says "Notified nobody". It also happens in the order of writing: type up to `again."`, click the window, and type the rest.

3. **Taking a suggestion can join two paragraphs, and change what the message says.**
   - Input: in #launch at 09:00 on 1 March 2027, write this and press Use @payments.

         Thanks for the fix, @Priya Nair

         @Tomás Rocha please roll it back.

   - Right: the paragraphs stay, and so does who's thanked and who's asked. The names aren't a list, and the page does keep both in `@Priya Nair: fix` above `@Tomás Rocha: review`.
   - Seen: one line, `Thanks for the fix, @payments please roll it back.` Likewise `Approved: @Priya Nair` above `@Tomás Rocha is still to sign.` becomes `Approved: @payments is still to sign.` The hint speaks only of who's notified. Ctrl+Z brings the words back, but there's no Undo button for a phone.

4. **Moving by words gets stuck at a chip.** This one is small, and I tried it only on Linux.
   - Input: type `one two @Priya Nair three four`, press Home, and then Ctrl+Right eight times.
   - Right: the caret reaches the end. README.md says that the arrows step over a chip.
   - Seen: it stops before the chip, however often the keys are pressed, and so does a selection with Shift. That held for all seven chips that I tried. Ctrl+Left sticks at four of them, including this one.

### For the owner to decide

- **Should Ctrl+Z bring a draft back to its own channel?** Write in the private #incidents, click the example Groups that overlap, and press Ctrl+Z. The private words are back, but in the public #launch, ready to send. The Undo button does return to #incidents.
- **Should the Undo of Clear keep what's been typed since?** Clear a draft, type a new one, and press Undo. The new words go, with no offer to get them back. Ctrl+Z has them, but a phone has no such key.
- **Should the page say when it can't read what's saved?** I cut the last five characters off `history` by hand. The page opened with none of my messages and no notice. After the next Send the old text was kept as `history.unread`, which the page never shows.
