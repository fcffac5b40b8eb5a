# Mentions and Who Hears

A message composer that shows whom you're about to interrupt, who can't see the message, and why. You write as Nadia at Larkspur, a made-up company of 40 people in nine time zones. There's no server, and nothing leaves the browser.

It's written in Stet, whose pages are experimental. It has been tried only in Chromium.

    stet run --watch    # serves it at http://127.0.0.1:8080, with Node 22.15 or later
    stet prove          # proves the claims
    stet test           # runs the tests, of which the page's need Chromium
    stet release        # writes the site to site/dist

## Using it

- **Type `@`** for people and groups, and pick with Enter, Tab or a click. Each offer says how many more people it would notify than the rest of the message does. One slip of spelling is forgiven.
- **A mention is a solid chip.** The arrows step over it, as over one letter or one word, with or without Shift. Backspace removes all of it, and it survives cut, paste and Undo.
- **Watch the building.** Each window is a person, and lights up if they'll be notified. The list below it gives each one's route and reason, and lets you add an outsider to the channel.
- **Take a suggestion** to use a smaller group, or drag along the chart to find a kinder hour.
- **Choose what happens to people in quiet hours,** by Send: Don't notify, Notify later or Urgent.
- **Send** with the button or Ctrl+Enter. Enter alone begins a new line. The draft follows you between channels, so you can compare them. Clear and the examples offer Undo.
- **Send now** is on each scheduled message, for when the news breaks early.

## The rules

Someone whom a mention reaches gets the first of these that applies. The writer is never notified.

| Outcome | When |
|-|-|
| Only quoted | Every chip that reaches them is in a quotation or code. |
| Can't see it | They aren't in the channel, and it's private or they're a guest. |
| Not in the channel | It's public, but they haven't joined. |
| Muted | They've muted the channel, which stops even their name. Or only groups that they've muted reach them. |
| Notified | They're outside their quiet hours, by the clock in their own city, at the time of sending. |
| In quiet hours | The choice is Don't notify. |
| Woken | The choice is Urgent, and they're mentioned by name or through @oncall, outside quotations and code. No other group wakes anyone, nor does @channel. |
| Notified later | Otherwise. |

### Reaching people in quiet hours

These must always hold.

- Nobody is notified in their quiet hours, unless the message is Urgent, mentions them by name or through @oncall, and you agreed to wake them.
- A message notifies each person once at most, and only if they're in the channel at that moment and muting lets it through.
- With Notify later or Urgent, everyone who'd have been In quiet hours is notified by the moment those hours end, unless you stop it, delete it or undo their adding.

And this is how it works.

- **The choice belongs to the draft,** so it follows you between channels and survives a reload. Sending and Clear put it back to Don't notify, and each example sets its own. Undoing those brings it back, by the button or Ctrl+Z. Undoing your typing leaves it alone.
- **Later** is the first moment after the time of sending when their quiet hours are over, by their own city's clock, even if it changes that night. They're listed soonest first, with that time there and by your clock.
- **The woken** are notified at the time of sending. Send and Ctrl+Enter first name them, with their local times, and ask. Declining keeps the draft and sends nothing.
- **Now and later are counted separately** in the headline, the Send button, each offer and a suggestion's note. The last three mention later only if there's something to count. The woken are among now. The chart and its best time count only those outside quiet hours.
- **Under Urgent, no group is suggested** in place of names or of @oncall, nor one that would wake anyone new at the chosen time. A wider group beside @oncall can still give way. If you take a group in place of names or @oncall and only then choose Urgent, it wakes as any group does.
- **A receipt** says who was notified, which of them were woken, and who's waiting, until when by your clock. Each moves to notified when their time comes, even if the page was closed. Those already notified never change, so long as the device's clock isn't set back.
- **Stop the rest** is on a message that has gone out with people still waiting. They're never notified, and the receipt names them as stopped. Deleting a message stops them too.
- **Undoing a stop or a deletion** brings them back. If someone's time came in between, they're notified at the Undo, or if they're in quiet hours again by then, when those end. A scheduled message that's brought back after its time of sending counts as having gone out then.
- **Undoing someone's adding** takes them out of everything in that channel that has yet to notify them, even if it's stopped or deleted just then. Adding them again doesn't put them back.

### Sending a scheduled message now

These must always hold, as must the three above.

- Send now notifies nobody twice, and nobody who wasn't on the message's receipt.
- It changes no other message, nor your draft, its choice or its time.

And this is how it works.

- **A scheduled message has the button until it goes out,** even one that an earlier version of the page saved. One press sends it in its own channel, with its words and chips as they were. It takes the present time and that place in the thread, and doesn't go out again. There's no Undo.
- **Everyone on its receipt is notified there and then,** whether they were listed for the time of sending or for later, unless they're in their quiet hours at the press. Nobody joins its audience.
- **Someone who's in their quiet hours at the press** is woken if you had agreed to wake them for this message. That yes holds at any hour, and you aren't asked again. Otherwise they wait until those hours end, whichever choice it was scheduled with, and Stop the rest is offered.
- **The receipt says that someone was woken** only if they were in their quiet hours at the press.
- **If it has gone out or been deleted** by the time you press, the page says so and changes nothing. Whether its time has come goes by the device's clock, as receipts do. But setting that back never gives the button to a message that you sent at once, or by Send now, unless it's from a version of the page so early that it didn't save when a message was written.

### The rest

The brief left these open, so they were decided here.

- **A line is quoted** if its `>` has only spaces, and at most one list marker, before it. A marker is `-`, `*`, `+`, or digits and then `.` or `)`, with a space after it. A line that runs on from a quoted one still notifies, as does one that's only indented.
- **Quotations** are those lines, and whatever is between a pair of quotation marks, straight, curly, low, angled either way, cornered, full-width or tripled. They nest, and if there are too few closing marks, the last one usually closes the rest, but for a stray. A mark that has no closing mark after it silences nothing.
- **Inches and apostrophes** give way to surer marks. The mark in `27"` or `teams'` closes a quotation only if no other is left to, or if it ends a line. So `'til`, `'90s` and `C++'s` don't pair with `teams' plans`. This is a judgment about English, with a short list of clipped words, and the field shows what it decided. It can be wrong either way: `'24 hours left, ask @web for the keys' he said` notifies, and `:'( @web the users' carts` doesn't.
- **Code** is between backticks in one paragraph, or after a fence of three that isn't in a quoted line. Backticks that hug some words pair first, so a stray one can't take their partner. A fence is closed by at least as many backticks on its first line, or by the first that end a line, alone or not. So code whose own line ends in a fence needs a longer fence around it. Failing those, backticks that begin a line close it, and otherwise it runs to the end. One in the middle of a sentence has no closing mark if the later fences pair up without it, unless the first of them hugs the end of a line of code, or stands between spaces and words in the same line. If it isn't stray, it then stops short of them. That goes by counting fences, so one more inside a later block of backticks can fool it.
- **A stray mark is plain text.** That's a quotation mark or a run of backticks with a space on each side, words before and after it in its line, and no closing mark of its own. The marks of a later quotation or code aren't its own, but any that's left over is. So two strays of one kind pair up, as in `" page @web "`, and `27"` can close one, as can the first mark of a later padded quotation. A stray inside a quotation of its kind is taken for one of that quotation's marks. Three straight marks are closed by any later three.
- **Tildes** open a block when three or more begin a line, after any indent. It runs to a line of at least as many tildes alone, or else to the end. Tildes in a block of backticks are only code, and the other way round.
- **A whole name with one owner counts as its chip would,** as soon as it's whole and wherever it stands, except in code, where it stays text. The field highlights it, and you can still type on. It becomes a solid chip when you type past it, take a suggestion or send.
- **Nothing is guessed.** A first name, or a name that two people have, stays text, and the page asks who was meant. Sending never picks an offer.
- **A longer word is no mention.** `@webs`, `@web-team`, `@web.dev`, `@web/docs` and `@web_team` are plain text. The hyphens U+2010 and U+2011 join words as `-` does, and dashes don't. A mark with no word after it, as in `@web.` or `_@web_`, leaves the name whole.
- **No emoji is part of a word,** not even ℹ️ or 1️⃣, so which one stands beside a mention or a quotation mark never changes who hears. A letter with an accent is part of one, however it's encoded.
- **An at sign in a link or an email address is no mention.** A link begins at `://`, `www.`, `/?` or a host such as `x.com/`, and runs to the next space, chip or punctuation that isn't ASCII. An at sign straight after any word, even a Chinese one, is taken for an email address, with no warning. But `@support@vendor.com` mentions @support.
- **A slash can separate names,** so both of `@web/@ios` count. After any other slash, as in `w/@ios` or `src/@ios`, the name stays text and the page asks about it.
- **A name straight after `=` stays text too,** as in `localhost:3000/a?u=@web`, and the page asks about it, unless it's in a link of the kinds above.
- **Picking an offer replaces only the name.** Punctuation that's been typed after it stays, with the caret beyond it. It gives the audience that the name typed in full would, and that its offer promised, so the space after the chip is left out where it would change that. If the chip would take other mentions into a quotation, as after `"again."`, the offer shows the loss.
- **A mark that's typed after a pick** closes the quotation that the chip is in, unless a word or an at sign comes straight after the mark, or a later closing mark is left over for it. Then it opens one. So `"ask @web "... @ios` notifies @ios, but not if a spare `"` ends a later word, and `"ask @web "and @ios "this"` doesn't either. The field shows what it decided.
- **A window or a row of the directory only adds.** It finishes a name that's been begun, but never replaces one that counts for someone else. Every other mention counts as it did, and the chip gets a space after a closing mark. Where no chip at the caret can do that, as just before the `>` of a line that quotes a mention, the page declines and says why. With the caret in a quotation or code, the new chip is only quoted.
- **A smaller group** is the smallest that has everyone who's named, and that changes none of their outcomes. It replaces the wider groups that they're in, if that troubles fewer people and notifies no more of them now. If the message has no group of theirs, it replaces the names, but only if there are two or more, they make up at least half of it, and none of them has muted it, even one who isn't in the channel. It may then be louder than the names, and says whom it adds.
- **Taking a suggestion keeps every line break.** The group stands in for a list of names on one line. Names with other words or a line break between them stay as text, with the group in brackets after the first.
- **Spelling outranks recent contact,** which decides between names that fit equally well.
- **Send reads the clock again.** If that changes who's notified now, later or woken, as it may when a laptop has just woken, it shows the new audience and waits for another press. A yes to waking people does the same, and counts only for the draft and the people that were shown.
- **A scheduled message's audience is fixed when it's scheduled,** for the hour that it will be sent, along with who's woken and who waits until when. It only loses anyone whose adding to the channel is undone before then. Someone who's added later doesn't hear it. Send now keeps that audience, and works out afresh who's woken and who waits.
- **A draft lasts as long as its tab.** Each tab has its own, and the browser asks before closing it. A phone that discards the tab doesn't ask.

## What's proved

These hold for every message, every list of a channel's members and every time of day. Each is about the rules' functions, on calls that return. That the page gives them the right values, and draws their answers, is only tested. The directory is taken as given: who's directly in each group, who has joined or muted what, and everyone's quiet hours.

**Who hears** ([promises.stet](site/src/rules/promises.stet), [groups.stet](site/src/directory/groups.stet))

- Nobody is notified, woken or notified later who isn't a member of the channel, or has muted it. Nor is the writer.
- Nobody is notified at the time of sending in their quiet hours, unless they're listed as Woken, the choice is Urgent, and they're mentioned by name or through @oncall.
- With Notify later or Urgent, everyone who'd have been In quiet hours is Woken or Notified later, and nobody else's outcome changes.
- Nobody is notified, woken or notified later unless a mention calls them: their own, `@channel`, or a group of theirs that they haven't muted. A namesake's is never enough. Any member whom one calls is notified, unless they've muted the channel, are in quiet hours or are the writer.
- That mention is a chip in the message as it would be sent, outside all that was found to be quotation or code.
- Each person is in the list of exactly one outcome, once. For anyone but the writer whom a chip reaches, it's the one that the table above gives.
- A group has its own people and those of the groups inside it, at any depth, and nobody else. A route leads down through those groups to one that the person is directly in.

**Quotations and code** ([silence.stet](site/src/rules/silence.stet))

- A line is silent from its `>`, if that's its first character, or follows just a list marker and a space.
- So are words that two single backticks hug on one line, after a space or at its start, whatever else is in the message.
- A line of three backticks, unless it's already in something silent, silences what follows, and backticks with words on both sides in their line don't end that. So does a line that begins with three tildes, and tildes that share their line with a word don't end that.
- Words that double marks hug are silent, even straight after a letter (but not a digit), or with inches such as `27" screen` inside. So are words in any other pair of marks that opens after a space or at a line's start, even with apostrophes such as `it's` inside. The closing mark has to come before a space, punctuation such as a comma, or the end, and neither mark can be in code or a quoted line.
- Nothing is silent unless it's on a line whose `>` has no word before it but numbers such as `1.`, after three backticks, after three tildes with no word before them in their line, between backticks in one paragraph, or between an opening mark and a closing one of its kind. The mark in `it's` is neither, and the one in `27" screen` opens nothing.

Words here begin and end with a chip, or an ASCII letter or digit that's no part of an emoji. Only tested are stray marks, a single mark straight after an emoji, a closing mark after the space that a pick leaves, a block that follows three stray backticks, indented fences and list items, a fence's length, nested, tripled or padded quotations, those that end in a digit (or, unless they're in double marks, in s or n), `'til` with `teams'`, which marks are of one kind, and that silence stops where a quotation or code is closed.

**Typed names and offers** ([typed_names.stet](site/src/rules/typed_names.stet), [picking.stet](site/src/rules/picking.stet))

- A typed name begins at an at sign. That's never in code, in an ASCII link that has `://`, or straight after a word, unless the word is a name that counts.
- Outside code, a name is looked for at every at sign that begins the message, follows a space, or follows a chip and a slash. After anything else, such as a bracket or an emoji, that's only tested. Other kinds of link, a name after `=`, and where a name ends and whose it is, are only tested.
- Of the names that were found, each whole one with one owner has a chip in the message as it would be sent, and no chip is added for any other mention. Where those chips go, and that your other words and chips are kept, is only tested.
- Picking an offer adds its chip, with at most spaces beside it, and keeps everything outside the name that it replaces. That name begins at the last at sign before the caret, with no chip or line break between. It leaves out any punctuation at its end, but for a bracket, and passes the caret only to finish the same mention's name. That a name which fits does get replaced, and which brackets are its own, are only tested.
- The spaces beside a picked chip change no mention's place in or out of quotations and code. A window or a row adds one chip at most, and every other mention stays, in or out of them as it was. These two hold because the draft is read back on every call. It's only tested that a window isn't declined for nothing, that a pick is heard as the typed name is, and that its offer says so.
- Applying an edit leaves every letter and chip outside it as it was. Working out the edit from the text field is only tested.
- Offers are in order of fit and then recency. Which names fit, how well, and how recent each is, are only tested.

**Receipts** ([history.stet](site/src/rules/history.stet), [waiting.stet](site/src/rules/waiting.stet))

- A new message's receipt has just those whom it notifies, wakes or leaves waiting by the rules above, each of them once.
- It wakes nobody but those whom it's told were agreed to. That's checked on every call. The page passes on such a list only after a yes ([app.stet](site/src/app.stet)). That the question names those people is only tested.
- A wait ends at the first of the times tried that's outside that person's quiet hours. If an Undo takes it up after that, its end is worked out afresh, and otherwise it stays. That the times tried are the sending or the Undo, and each half hour after it, is only tested.
- Stopping a message leaves those whom it has notified as they are, and none of its other waits notifies anyone until it's taken up again. Neither that nor its Undo changes another message or any channel's members.
- Sending, stopping, deleting, adding someone and undoing any of the last three each keep outsiders out of all that's yet to be notified.
- Undoing an adding takes from a receipt just the outsiders whom it has yet to notify. A message that's brought back loses anyone it had yet to notify who's an outsider, or whose adding was undone meanwhile.
- Adding someone, or undoing that, changes just that person's place in that channel. Sending, deleting and bringing back change no channel's members, and no other message.
- Send now works just when the message is there and still scheduled, and otherwise changes nothing. It keeps the channel, words and chips, takes the time that it's given, and can't be done to that message again. It changes no other message, and no channel's members.
- From Send now on, a message notifies each member who was on its receipt exactly once, leaving aside the stopped, and nobody else.
- Send now wakes just those who are in quiet hours and were already listed to be woken, and the receipt names them. Anyone else on it who's in quiet hours waits.

For Send now, it's only tested which messages count as scheduled, and that the draft, its choice and its time are left alone. If the device's clock is set back, a message that went out at its own time counts as scheduled again, and Send now then notifies its people a second time.

For the Undo of a stop or a deletion, it's only tested that everyone who was waiting comes back, and that none of them is notified twice or in quiet hours. Those tests try the three rules of quiet hours on generated runs of stopping, deleting, adding and undoing, after Send and after Send now.

**Advice** ([suggestion.stet](site/src/rules/suggestion.stet), [timing.stet](site/src/rules/timing.stet))

- A suggested group has everyone who's named, apart from the writer, and each of them keeps their outcome. In place of a wider group, it never notifies more people at the time of sending. It wakes nobody new, and under Urgent it replaces no name. It silences no mention but those that it replaces, and brings none but its own group out of a quotation. These hold because each candidate is checked on every call, and passed over if it fails.
- A suggestion has as many line breaks as the message had. That each name stays in its line is only tested.
- Under Urgent a suggestion never replaces @oncall. Whoever would have been woken still is, though that's only tested when the suggested group is @oncall itself.
- Each person who's named also keeps the outcome that they'd have had at any other time, with any choice, or after anyone is added to the channel. The one exception is someone who'd have been Woken, who may be Notified later if Urgent is chosen only after the group was suggested. A group never replaces one name alone.
- If any group would do, one is suggested, and none that would do is smaller. Which mentions a group may replace, and the rewording, are only tested, against a plain model on generated messages and on every pair of people.
- Of the chart's counts, the best time is the soonest of the highest.

## What's only tested

Besides those above: each city's time and the chart's labels, including days when the clocks go forward or back, that no two people have the same label, the wording of reasons, saving, two tabs at once, and everything that the page draws and does. The page's tests read back its lists, counts, windows, bars and receipts. Quotations and code are also tried on generated prose whose meaning is known, and for speed on 20,000 marks of each kind. Every emoji in Unicode is tried beside names and quotation marks. Sending, Send now, stopping and undoing after a jump of the clock are tested on the page, with a fake in place of its `WallClock` port. Composing with an input method was tried by hand through Chromium's debugging protocol, and has no test. No real input method or screen reader has been tried.

Positions in a message are checked at run time to be in range.

## The code

In site/src, directory/ is the made-up company, rules/ is plain functions with their claims, state/ has the vars, and views/ draws them.

The page uses Stet's look, icons, avatar, combobox, tabs, tooltips, toasts, dialog, tree_view and undo. These parts were left:

- **MultiSelect** puts its chips before a field, and these go in the middle of a sentence. The field is a textarea over a drawing of the same text, with combobox's list.
- **data_table**, since the audience is a few short lists of sentences, with no columns to sort.
- **fuzzy** needs the typed letters in order, so it wouldn't forgive "pirya".
