# Reviews

## 8 January 2027, at 0ea154b

I drove the built page in Chromium. Times are UTC, which was also the device's clock.

**Tried, and found right:** Send now by a double click, a double tap and a held Enter, in two tabs, after a reload, across a change of the clocks, and mixed with stopping, deleting, adding and their Undos. Seventy random drafts, over all channels and choices, matched a separate model, both in who hears and after Send now. By hand I checked suggestions, with @oncall under Urgent, and cut, paste, composing and a 320 px screen. I also tried some 160 pieces of prose, long pastes and full storage, which gave most of what follows.

### Bugs

1. **A mention straight after some emoji notifies nobody, with no warning.**
   - Input: in #incidents at 01:00 on 2 March 2027, with Urgent, type `⚠️@oncall checkout is down` and send it. The emoji is U+26A0 U+FE0F.
   - Right: the four on call are notified, two of them woken, as they are for `🚨@oncall checkout is down`. README.md says that a whole name counts wherever it stands, and takes an at sign for an email address only after a word.
   - Seen: no offers, no chip and no "only text" hint. The headline says that nobody will be notified, and the receipt says "Notified nobody". It's the same after ‼️, ❤️, ➡️, ☎️ and 1️⃣, but not after ✅ or 🎉.
   - It goes the other way too. `⚠️'page @oncall first' says the runbook` would notify four and wake two, though SPEC.md says that a quoted mention notifies no one. With 🚨, all four are Only quoted.

2. **An old message that was sent at once can be sent again, if the clock is set back.** This is rare, since it takes a message from a version before 9e8218d.
   - Input: put this in local storage as `history`, and open the page at 09:00 on 1 March 2027, where it reads "Notified 1 person: Priya Nair". Set the clock to 08:40 and reload.

         {"posts":[{"id":1,"channel":"launch","cells":[{"chip":{"person":"priya"}}],"at":"2027-03-01T08:50:12.345Z","notified":["priya"]}],"newcomers":[]}

   - Right: no Send now. README.md says that setting the clock back "never gives the button to a message that you sent at once".
   - Seen: it has the button. A press dates it 08:40 and notifies Priya again.

### For the owner to decide

README.md gives or allows each of these, but they could hurt someone.

- **Should Send now reach people who are quiet at the press?** The ticket says that everyone on the receipt is notified there and then. Schedule `@Mei Tanaka` for 21:00 with Urgent, and press Send now at 09:00. She waits until 20:00. Nothing says so before the press, nothing offers to wake her, and there's no Undo.
- **Does a yes to waking someone hold for any hour?** Agree to wake Priya at 06:30 her time, and press Send now at 03:00 her time. She's woken, and you aren't asked again.
- **May a clock that's set back repeat a scheduled message?** One for 10:00 goes out, the clock goes back to 09:30, and Send now notifies Priya again. The ticket leaves receipts to the device's clock, but also says that nobody is notified twice.
- **Should choosing Urgent warn that @oncall was replaced?** In #incidents at 01:00, with Notify later, take @security for `@oncall @Yusuf Demir`, and then choose Urgent. Three of the four on call are left out.
- **These notify, though they look quoted or like code:** `'24 hours left, ask @oncall for the keys' he said`, `“ask @oncall “ he said`, `’ask @web’`, `• > @web`, and `@support@vendor.com`. So does a block of tildes that opens after a list marker, as in `- ~~~`, and its closing line then silences the rest of the message.
- **These notify nobody, with no hint:** `请@oncall 看一下`, `＠web`, `Node.js/@web`, and a name that follows a block's closing backticks on their line, when they hug the code or another block comes later.
- **These are taken for quotations:** `:'( @oncall the users' carts`, `>50% of carts fail, @web`, and all that's between an unclosed `"` and a quoted word in a later paragraph.
- **Is a limit on length wanted?** With `{"a":"b","@type":"x"},` repeated to 40 KB, a keystroke takes 4 seconds, and at 150 KB it takes 50. Prose or a log of 150 KB takes 2.
