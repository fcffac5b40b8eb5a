# Mentions and Who Hears

A message composer that shows whom you're about to interrupt, who can't see the message, and why. You write as Nadia at Larkspur, a made-up company of 40 people in nine time zones. There's no server, and nothing leaves the browser.

It's written in Stet, whose pages are experimental. It has been tried only in Chromium.

    stet run --watch    # serves it at http://127.0.0.1:8080, with Node 22.15 or later
    stet prove          # proves the claims
    stet test           # runs the tests, of which the page's need Chromium
    stet release        # writes the site to site/dist

## Using it

- **Type `@`** for people and groups, and pick with Enter, Tab or a click. Each offer says how many more people it would notify than the rest of the message does. One slip of spelling is forgiven.
- **A mention is a solid chip.** The arrows step over it, Backspace removes all of it, and it survives cut, paste and Undo.
- **Watch the building.** Each window is a person, and lights up if they'll be notified. The list below it gives each one's route and reason, and lets you add an outsider to the channel.
- **Take a suggestion** to use a smaller group, or drag along the chart to find a kinder hour.
- **Send** with the button or Ctrl+Enter. Enter alone begins a new line. The draft follows you between channels, so you can compare them.

## The rules

Someone whom a mention reaches gets the first of these that applies. The writer is never notified.

| Outcome | When |
|-|-|
| Only quoted | Every chip that reaches them is in a quotation or code. |
| Can't see it | They aren't in the channel, and it's private or they're a guest. |
| Not in the channel | It's public, but they haven't joined. |
| Muted | They've muted the channel, which stops even their name. Or only groups that they've muted reach them. |
| In quiet hours | By the clock in their own city, at the time of sending. |
| Notified | Otherwise. |

The brief left these open, so they were decided here.

- **Quotations** are lines that begin with `>`, and whatever is between a pair of quotation marks. **Code** is between backticks, or after an open fence of three. Any other mark that isn't closed silences nothing.
- **A whole name with one owner counts as its chip would,** as soon as it's whole and wherever it stands, except in code, where it stays text. The field highlights it, and you can still type on. It becomes a solid chip when you type past it, take a suggestion or send.
- **Nothing is guessed.** A first name, or a name that two people have, stays text, and the page asks who was meant. Sending never picks an offer.
- **A longer word is no mention.** `@webs`, `@web-team`, `@web.dev`, `@web/docs` and `@web_team` are plain text. A mark with no word after it, as in `@web.` or `_@web_`, leaves the name whole.
- **A smaller group** is the smallest that has everyone who's named, and that none of them would miss by having muted it. It replaces the wider groups that they're in. If the message has none of those, it replaces the names, but only if they make up at least half of it.
- **Spelling outranks recent contact,** which decides between names that fit equally well.
- **A scheduled message's audience is fixed when it's scheduled,** for the hour that it will be sent.

## What's proved

These hold for every message, every list of a channel's members and every time of day. The first four are in [promises.stet](site/src/rules/promises.stet).

- Nobody is notified who isn't a member of the channel.
- Nobody is notified who has muted the channel, or is in their quiet hours.
- Every other member but the writer is notified just when a mention calls them: their own, `@channel`, or a group of theirs that they haven't muted. A namesake's is never enough.
- That mention is a chip in the message as it would be sent, outside all that was found to be quotation or code. Finding those parts is only tested.
- Of the typed names that were found, each whole one with one owner has a chip in the message as it would be sent, and no chip is added for any other mention. Finding the names and their owners, where the chips go, and that the page shows and sends that message, are only tested.
- Each person is in the list of exactly one outcome, once.
- A suggested group has everyone who's named, apart from the writer, and each of them keeps their outcome. In place of a wider group, it never notifies more people. The code checks this of each candidate, and the proof is that none gets past. That it finds a group when there is one, and the smallest, is only tested.
- Applying an edit leaves every letter and chip outside it as it was. Working out the edit from the text field is only tested.
- Offers are in order of fit and then recency. Which names fit, and how well, is only tested.
- Of the chart's counts, the best time is the soonest of the highest.

## What's only tested

Besides those above: who is in a nested group, each city's time, that no two people have the same label, the wording of reasons, saving, and everything that the page draws and does. The page's tests read back its lists, counts, windows and bars. Input methods and screen readers haven't been tried.

## The code

In site/src, directory/ is the made-up company, rules/ is plain functions with their claims, state/ has the vars, and views/ draws them.

The page uses Stet's look, icons, avatar, combobox, tabs, tooltips, toasts, dialog, tree_view and undo. These parts were left:

- **MultiSelect** puts its chips before a field, and these go in the middle of a sentence. The field is a textarea over a drawing of the same text, with combobox's list.
- **data_table**, since the audience is a few short lists of sentences, with no columns to sort.
- **fuzzy** needs the typed letters in order, so it wouldn't forgive "pirya".
