# Mentions and Who Hears

This page is a message composer for a busy workplace. Before you send a message, it shows whom you're about to interrupt, who can't see the message, and why.

You write as Nadia at Larkspur, a made-up company of 40 people in nine time zones. There's no server, so nobody is really notified, and nothing leaves your browser.

## Start it

You need Stet, the language that it's written in, and Node 22.15 or later. Run this command in the project's folder, and then open http://127.0.0.1:8080.

    stet run --watch

## Write and send a message

1. Choose a channel on the left. The page opens in #launch with a sample draft, which Clear removes.
2. Write your message, and type `@` to mention a person or a group. Pick one of the offers with Enter, Tab or a click, or type the name in full. The mention becomes a solid chip.
3. Look at the panel on the right. Each window of its building is a person, and lights up if they'll be notified. The lists below it say how the message reaches each person, and why they will or won't hear it. You can add an outsider to the channel there.
4. Some people may be in their quiet hours, when they don't want to be interrupted. Choose what happens to them: Don't notify, Notify later or Urgent. You can also drag along the chart to schedule the message for a kinder hour.
5. Press the Send button or Ctrl+Enter. Enter alone begins a new line. The message appears in the channel, with a receipt that says who was notified.

### An example

On your first visit, press Clear and type this:

    @Hank Morrow, is staging down? @Otto Brandt says "ask @Priya Nair".

The panel says "1 person will be notified", and lists three people.

| List | Person | Why |
|-|-|-|
| Can't see it | Otto Brandt | He's a guest, and hasn't been added to #launch. |
| Notified | Hank Morrow | You named him, and he's in the channel. |
| Only quoted | Priya Nair | Her name is inside a quotation. |

Press "Send and notify 1". The receipt says "Notified 1 person: Hank Morrow".

Hank has no quiet hours, so this example works at any time of day. Whether most other people are notified depends on the time in their city.

## What's proved and what's only tested

`stet prove` proves the claims in the code, and `stet test` runs the tests, of which the page's need Chromium.

A proof covers every message, every list of a channel's members and every time of day. It's about the functions that hold the rules, on calls that return. It takes the directory as given: who's directly in each group, who has joined or muted what, and everyone's quiet hours.

### Proved

**Who hears** ([promises.stet](site/src/rules/promises.stet), [groups.stet](site/src/directory/groups.stet))

- Each person has one outcome, and is listed once. For anyone but the writer whom a chip reaches, it's the one in the table under [Who hears](#who-hears).
- So nobody is notified, now or later, who isn't a member of the channel, has muted it, or is the writer. Nobody is notified at the time of sending in their quiet hours unless they're Woken, and Notify later and Urgent leave nobody In quiet hours.
- It takes a chip that reaches someone to notify them, outside all that was found to be quotation or code. A namesake's chip is never enough.
- A group has just its own people and those of the groups inside it, at any depth. A person's route leads down through those groups.

**Quotations and code** ([silence.stet](site/src/rules/silence.stet), which has the exact conditions)

These plain cases are silent, which means that a mention there notifies no one. The words have to begin and end with a chip, or with an ASCII letter or digit that's no part of an emoji.

- A line is silent if it begins with `>`, alone or after a list marker and one space.
- Words that two single backticks hug on one line are silent, after a space or at the line's start, whatever else is in the message.
- A line of three backticks, or one that begins with three tildes, silences what follows, unless it's already in something silent. Backticks between words don't end the first, and tildes that share their line with a word don't end the second.
- Words that a pair of quotation marks hug in prose are silent, even with `it's` inside, or `27" screen` inside double marks. The pair has to open after a space or at a line's start, or for double marks after a letter, and close before a space, a mark such as a comma, or the end. The words mustn't end in a digit or, unless the marks are double, in s or n.
- Nothing is silent unless it's on a line that looks quoted, after a fence, between backticks in one paragraph, or between an opening mark and a closing one of its kind. The mark in `it's` is neither, and the one in `27" screen` opens nothing.

**Typed names and offers** ([typed_names.stet](site/src/rules/typed_names.stet), [picking.stet](site/src/rules/picking.stet), [draft.stet](site/src/rules/draft.stet))

- No name is taken from code, from an ASCII link that has `://`, or from straight after a word, unless that word is a name that counts. Outside code, one is looked for at every at sign that begins the message, follows a space, or follows a chip and a slash.
- Each whole name with one owner that was found is sent as a chip, and no other name is.
- Picking an offer adds its chip, with at most spaces beside it, and keeps everything outside the name at the caret, such as a full stop after it. Applying an edit keeps everything outside the edit.
- Offers are in order of fit and then recency.

**Receipts** ([history/](site/src/rules/history), [waiting.stet](site/src/rules/waiting.stet), [app.stet](site/src/app.stet))

- A new message's receipt has just those whom it notifies, wakes or leaves waiting, each of them once. The page agrees to wake anyone only after a yes.
- A wait ends at the first of the times tried that's outside that person's quiet hours. That's worked out afresh only if an Undo comes after it, or by Send now.
- A stopped wait notifies no one, and a stop leaves alone those who were already notified.
- Sending, stopping, deleting, adding someone and undoing any of the last three never leave an outsider to be notified. Undoing an adding takes from a receipt just the outsiders whom it has yet to notify. A deleted message loses them when it's brought back, even if they've been added again.
- Adding someone, or undoing that, changes just that person's place in that channel. Sending, Send now, stopping, deleting and undoing the last two change no channel's members, and no other message.
- Send now works just once, on a message that was found to be still scheduled, and keeps its channel, words and chips. It notifies each member on the receipt exactly once, apart from the stopped, and nobody else. Of those in quiet hours, it wakes just the ones who were listed to be woken, and the rest wait.

**Advice** ([suggestion.stet](site/src/rules/suggestion.stet), [timing.stet](site/src/rules/timing.stet))

- If any group would do, one is suggested, and none that would do is smaller. It keeps the number of line breaks, and never replaces one name alone.
- Under Urgent it never replaces @oncall. If it's any group but @oncall, whoever would have been woken still is.
- Everyone who's named keeps their outcome at any other time, with any choice, and whoever is added to the channel. The one exception is that the Woken may become Notified later, if Urgent is chosen only after the group was suggested.
- Of the chart's counts, the best time is the soonest of the highest.

### Checked on every call

These are proved too, but they hold because the code checks its own answer, and refuses to go on with one that fails.

- A message wakes nobody but those who were agreed to.
- The spaces beside a picked chip change no mention's place in or out of quotations and code.
- A window or a row of the directory adds one chip at most, and every other mention stays, in or out of quotations and code as it was.
- A suggested group has everyone who's named, apart from the writer, and each of them keeps their outcome. In place of a wider group, it never notifies more people at the time of sending. It wakes nobody new, and under Urgent it replaces no name. It silences no mention but those that it replaces, and brings none but its own group out of a quotation.

Positions in a message are also checked at run time to be in range.

### Only tested

- **The page.** Tests check that it gives the rules the right values and draws their answers. They read back its lists, counts, windows, bars and receipts. They also cover saving, two tabs at once, the wording of reasons, and that no two people have the same label.
- **Time.** Tests cover each city's time and the chart's labels, even when the clocks go forward or back. They check that the times tried for a wait are the sending or the Undo, and each half hour after it. A fake `WallClock` port tries sending, Send now, stopping and undoing after a jump of the clock.
- **Quotations.** Tests cover stray marks, which marks are of one kind, and that silence stops at a closing mark. They cover nested, tripled and padded quotations, and those that end in a digit or, unless they're in double marks, in s or n. They cover `'til` with `teams'`, a single mark straight after an emoji, and a closing mark after a pick.
- **Code.** Tests cover a fence's length, where code stops, indented fences and list items, and a block that follows three stray backticks. Code and quotations are also tried on generated prose whose meaning is known, and for speed on 20,000 marks of each kind.
- **Typed names.** Tests cover where a name ends and whose it is, where its chip goes, and that your other words and chips are kept. They cover a name after a bracket, an emoji or `=`, and links with no `://`. Every emoji in Unicode is tried beside names and quotation marks. Working out an edit from the text field is tested too.
- **Offers and windows.** Tests cover which names fit, how well, and how recent each is. They check that a name which fits does get replaced, with its own brackets, that a pick is heard as the typed name is, and that its offer says so. They check that a window isn't declined for nothing.
- **Waking and Send now.** Tests check that the question names the people who are then woken. They cover which messages count as scheduled, and that Send now leaves the draft, its choice and its time alone.
- **Undoing a stop or a deletion.** Tests check that everyone who was waiting comes back, and that none of them is notified twice or in quiet hours. They try generated runs of stopping, deleting, adding and undoing, after Send and after Send now.
- **Suggestions.** Which mentions a group may replace, and the rewording, are compared with a plain model on generated messages and on every pair of people. Tests also check that each name stays in its line, and that suggesting @oncall leaves nobody asleep who'd have been woken.

## The rules

### What must always hold

1. Each person is counted once, however many mentions reach them.
2. Nobody without access to the channel is counted as notified.
3. A mention inside a quotation or code notifies no one.
4. Two people with the same name are never confused.
5. Nobody is notified in their quiet hours, unless the message is Urgent, mentions them by name or through @oncall, and you agreed to wake them.
6. A message notifies each person once at most, and only if they're in the channel at that moment and muting lets it through. That goes for Send now too.
7. With Notify later or Urgent, everyone who'd have been In quiet hours is notified by the moment those hours end, unless you stop it, delete it or undo their adding.
8. Send now notifies nobody who wasn't on the message's receipt. It changes no other message, nor your draft, its choice or its time.

### Who hears

Someone whom a mention reaches gets the first of these outcomes that applies. The writer is never notified.

| Outcome | When |
|-|-|
| Only quoted | Every chip that reaches them is in a quotation or code. |
| Can't see it | They aren't in the channel, and it's private or they're a guest. |
| Not in the channel | It's public, but they haven't joined. |
| Muted | They've muted the channel, which stops even their name. Or only groups that they've muted reach them. |
| Notified | They're outside their quiet hours, by the clock in their own city, at the time of sending. |
| In quiet hours | The choice is Don't notify. |
| Woken | The choice is Urgent, and they're mentioned by name or through @oncall, outside quotations and code. No other group wakes anyone, nor does @channel. They're notified at the time of sending. |
| Notified later | Otherwise. They're notified at the first moment after the time of sending when their quiet hours are over, by their own city's clock, even if it changes that night. |

- **Those who are notified later** are listed soonest first, with that time there and by your clock.
- **Now and later are counted separately** in the headline, the Send button, each offer and a suggestion's note. The last three mention later only if there's something to count. The woken are among now. The chart and its best time count only those outside quiet hours.

### The draft

- **A draft lasts as long as its tab,** and follows you between channels. Each tab has its own, and the browser asks before closing it. Clear and the examples offer Undo.
- **The choice for quiet hours belongs to the draft,** so it follows you too, and survives a reload. Sending and Clear put it back to Don't notify, and each example sets its own. Undoing those brings it back, by the button or Ctrl+Z. Undoing your typing leaves it alone.
- **A chip is solid.** The arrows step over it, as over one letter or one word, with or without Shift. Backspace removes all of it, and it survives cut, paste and Undo.

### Typed names

- **A whole name with one owner counts as its chip would,** as soon as it's whole and wherever it stands, except in code, where it stays text. The field highlights it, and you can still type on. It becomes a solid chip when you type past it, take a suggestion or send.
- **Nothing is guessed.** A first name, or a name that two people have, stays text, and the page asks who was meant. Sending never picks an offer.
- **A longer word is no mention.** `@webs`, `@web-team`, `@web.dev`, `@web/docs` and `@web_team` are plain text. The hyphens U+2010 and U+2011 join words as `-` does, and dashes don't. A mark with no word after it, as in `@web.` or `_@web_`, leaves the name whole.
- **No emoji is part of a word,** not even ℹ️ or 1️⃣, so which one stands beside a mention or a quotation mark never changes who hears. A letter with an accent is part of one, however it's encoded.
- **An at sign in a link or an email address is no mention.** A link begins at `://`, `www.`, `/?` or a host such as `x.com/`, and runs to the next space, chip or punctuation that isn't ASCII. An at sign straight after any word is taken for an email address, unless that word is a name that counts.
- **A slash can separate names,** so both of `@web/@ios` count. Outside a link, a name stays text and the page asks about it if it follows any other slash, as in `w/@ios`, or an equals sign, as in `localhost:3000/a?u=@web`.

### Offers and windows

- **Offers are ranked by spelling,** and one slip is forgiven. Recent contact decides between names that fit equally well.
- **Each offer says how many more people it would notify** than the rest of the message does. If its chip would take other mentions into a quotation, as after `"again."`, it shows the loss.
- **Picking an offer replaces only the name.** Punctuation that's been typed after it stays, with the caret beyond it. It gives the audience that the name typed in full would, and that its offer promised, so the space after the chip is left out where it would change that.
- **A window or a row of the directory only adds.** It finishes a name that's been begun, but never replaces one that counts for someone else. Every other mention counts as it did, and the chip gets a space after a closing mark. Where no chip at the caret can do that, as just before the `>` of a line that quotes a mention, the page declines and says why. With the caret in a quotation or code, the new chip is only quoted.

### Quotations and code

The field shows what it has taken for a quotation or code.

- **A line is quoted** if its `>` has only spaces, and at most one list marker, before it. A marker is `-`, `*`, `+`, or digits and then `.` or `)`, with a space after it. A line that runs on from a quoted one still notifies, as does one that's only indented.
- **Whatever is between a pair of quotation marks is quoted.** They can be straight, curly, low, angled either way, cornered, full-width or tripled, and three straight marks are closed by any later three. Quotations nest, and if there are too few closing marks, the last one usually closes the rest. A mark that has no closing mark after it silences nothing.
- **Inches and apostrophes give way to surer marks.** The mark in `27"` or `teams'` closes a quotation only if no other is left to, or if it ends a line. So `'til`, `'90s` and `C++'s` don't pair with `teams' plans`.
- **A mark that's typed after a pick closes the quotation** that the chip is in, so `"ask @web "... @ios` notifies @ios. It opens one instead if a word or an at sign comes straight after it, as in `"ask @web "and @ios "this"`, or if a later closing mark is left over for it.
- **Code is between backticks in one paragraph.** Backticks that hug some words pair first, so a stray one can't take their partner.
- **A fence of three backticks opens a block of code,** unless it's in a quoted line. The block is closed by at least as many backticks on its first line, or by the first that end a line, alone or not. So code whose own line ends in a fence needs a longer fence around it. Failing those, backticks that begin a line close it, and otherwise it runs to the end.
- **A fence in the middle of a sentence has no closing mark** if the later fences pair up without it, unless the first of them hugs the end of a line of code, or stands between spaces and words in the same line. If it isn't stray, its block then stops short of them.
- **Three or more tildes open a block** when they begin a line, after any indent. It runs to a line of at least as many tildes alone, or else to the end. Tildes in a block of backticks are only code, and the other way round.
- **A stray mark is plain text.** That's a quotation mark or a run of backticks with a space on each side, words before and after it in its line, and no closing mark of its own. The marks of a later quotation or code aren't its own, but any that's left over is.

### Suggestions

- **The suggested group is the smallest** that has everyone who's named, and that changes none of their outcomes. It replaces the wider groups that they're in, if that troubles fewer people and notifies no more of them now.
- **If the message has no group of theirs, it replaces the names,** but only if there are two or more, they make up at least half of it, and none of them has muted it, even one who isn't in the channel. It may then be louder than the names, and says whom it adds.
- **Under Urgent, no group is suggested** in place of names or of @oncall, nor one that would wake anyone new at the chosen time. A wider group beside @oncall can still give way.
- **Taking a suggestion keeps every line break.** The group stands in for a list of names on one line. Names with other words or a line break between them stay as text, with the group in brackets after the first.

### Sending and receipts

- **You're asked before anyone is woken.** Send and Ctrl+Enter first name them, with their local times. Declining keeps the draft and sends nothing. A yes counts only for the draft and the people that were shown.
- **Send reads the clock again,** and so does a yes. If that changes who's notified now, later or woken, as it may when a laptop has just woken, the page shows the new audience and waits for another press.
- **A receipt says who was notified,** which of them were woken, and who's waiting, until when by your clock. Each moves to notified when their time comes, even if the page was closed. Those already notified never change.

### Scheduled messages and Send now

- **A scheduled message's audience is fixed when it's scheduled,** for the hour that it will be sent, along with who's woken and who waits until when. Someone who's added to the channel later doesn't hear it.
- **It has a Send now button until it goes out,** even if an earlier version of the page saved it. One press sends it in its own channel, with its words and chips as they were. It takes the present time and that place in the thread, and doesn't go out again. There's no Undo.
- **Send now keeps the audience, and works out afresh who's woken and who waits.** Everyone on the receipt who's outside their quiet hours at the press is notified there and then, even if they were listed for later.
- **Someone who's in their quiet hours at the press** is woken if you had agreed to wake them for this message, and only then does the receipt say that they were. That yes holds at any hour, and you aren't asked again. Otherwise they wait until those hours end, whichever choice it was scheduled with.
- **If it has gone out or been deleted** by the time you press, the page says so and changes nothing. Whether its time has come goes by the device's clock, as receipts do. But setting that back never gives the button to a message that you sent at once, or by Send now.

### Stopping and undoing

- **Stop the rest** is on any message that has gone out with people still waiting. They're never notified, and the receipt names them as stopped. Deleting a message stops them too.
- **Undoing a stop or a deletion** brings them back. If someone's time came in between, they're notified at the Undo, or if they're in quiet hours again by then, when those end. A scheduled message that's brought back after its time of sending counts as having gone out then.
- **Undoing someone's adding** takes them out of everything in that channel that has yet to notify them, even if it's scheduled, stopped or deleted just then. Adding them again doesn't put them back.

## Known limits

**Some messages are misread.** What's a quotation is a judgment about English, with a short list of clipped words, so it can be wrong either way. In this table, ⏎ is a line break.

| Message | What happens |
|-|-|
| `• > @web` | It notifies @web, since a bullet isn't a list marker. |
| `- ~~~⏎  @web⏎  ~~~⏎@Priya Nair look` | It notifies @web and not Priya. Tildes after a list marker open no block, so the closing ones do. |
| `'24 hours left, ask @web for the keys' he said` | It notifies @web. So do `“ask @web “ he said` and `’ask @web’`. |
| `@support@vendor.com` | It notifies @support. |
| `＠web`, whose at sign is U+FF20 | Nobody is listed, and there's no warning. |
| `请@oncall 看一下` or `Node.js/@web` | Nobody is listed, and there's no warning. They're taken for an email address and a link. |
| ```` ```⏎x``` @web look ```` | Nobody is listed, and there's no warning, since the block runs on. It also does if the backticks before the name begin their line, and another block comes later. |
| `>50% of carts fail, @web` | @web is Only quoted. |
| `He said "no⏎⏎@web please read "the doc"` | @web is Only quoted, since an unclosed mark that hugs a word can pair with one in a later paragraph. |
| `:'( @web the users' carts` | @web is Only quoted. |
| `a " page @web " b` | @web is Only quoted, since two strays of one kind pair up. |

A stray can also be closed by `27"`, by the first mark of a later padded quotation, or by a spare fence inside a later block of backticks. A stray inside a quotation of its kind is taken for one of that quotation's marks.

**Undo has gaps.**

- Ctrl+Z after an example brings the draft back in the example's channel, even if it was written in a private one. The Undo button does return to its own channel.
- The Undo of Clear replaces what's been typed since. Only Ctrl+Z brings that back, and only Ctrl+Z undoes a suggestion, but a phone has no such key.

**Two things happen with no warning.**

- If you take a group in place of names or @oncall, and only then choose Urgent, it wakes as any group does. So those people may be left asleep.
- Nothing says, before you press Send now, that someone who's in their quiet hours will be left waiting.

**Setting the device's clock back rewinds the receipts.** People who were notified can show as waiting or scheduled again. A message that went out at its scheduled time gets Send now back, and a press notifies its people a second time. The same goes for one that was sent at once by a version of the page so early that it didn't save when a message was written.

**What's saved can be lost.** A damaged saved history opens empty, with no notice. The next save keeps its text in local storage as `history.unread`, which the page never shows. A phone that discards the tab doesn't ask about the draft.

**A very long draft is slow,** and there's no limit on length. With 40 KB of JSON that's full of at signs, each key takes seconds. Plain prose has to be several times longer to be as slow.

**It has been tried only in Chromium, on Linux,** and Stet's pages are experimental. Composing with an input method was tried by hand through Chromium's debugging protocol, and has no test. No real input method or screen reader has been tried.

## The code

In site/src, directory/ is the made-up company, rules/ is plain functions with their claims, state/ has the vars, and views/ draws them. `stet release` writes the site to site/dist.

| To change | Start in rules/ with |
|-|-|
| Who hears | audience.stet |
| What's a quotation | marks.stet for one mark, partners.stet for pairs, and then quotations.stet |
| What's code | code.stet for spans, and fences.stet for blocks |
| A stray mark, or a mark after a pick | strays.stet, or after_pick.stet |
| How a draft is read, or gets a chip | outgoing.stet, or picking.stet |
| Receipts, and what's saved | post.stet, and history.stet with its parts in history/ |

Each test file is about one subject. The page's tests share the steps in views/steps.tests, and the rules' tests share rules/helpers.tests.

The page uses Stet's look, icons, avatar, combobox, tabs, tooltips, toasts, dialog, tree_view and undo. These parts were left:

- **MultiSelect** puts its chips before a field, and these go in the middle of a sentence. The field is a textarea over a drawing of the same text, with combobox's list.
- **data_table**, since the audience is a few short lists of sentences, with no columns to sort.
- **fuzzy** needs the typed letters in order, so it wouldn't forgive "pirya".
