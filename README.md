# Which Balloon Is This?

This page is a field guide for comic letterers. You give it a line of script, and answer up to five
questions about it. It letters your words in all fourteen treatments of a house style, and your
answers rule those out until one is named. If the script leaves the choice open, it drafts a note to
the writer.

It runs in the browser, with no server, and keeps your lines there in a notebook. To start it, run
this in the project's folder, and open the address that it prints. You need Stet, and Node 22.15 or
later.

```sh
stet run
```

## An example

1. On a first visit, press **Paste a script**, and paste this:

   ```text
   PAGE FOUR
   Panel 2
   JONAS (whisper): Mara? Is that you?
   MARA (off, faint): Is anybody still down there?
   ```

   The preview says "2 balloons, 2 headings and 0 lines left out". Press **Add to notebook**.
2. Jonas's line opens, and his direction has already answered two questions. Press **In the panel**
   and then **Through the open air**. The page names the balloon "Whisper", and **Save the balloon
   as SVG** gives you the file whisper.svg.
3. Press **Next unfinished** to open Mara's line, and press **Spoken aloud**. You can't tell whether
   her voice comes through a wall or a radio, so press **The script doesn’t say**. Three treatments
   are left, and **Copy note** gives you this to send:

   ```text
   Page 4, panel 2, MARA (off, faint):
   “Is anybody still down there?”

   Before I choose a balloon for this:
   Is it heard through the open air, through a wall or door, or over a radio or phone?
   ```

4. When the writer replies, click that last answer and change it. **Through the open air** names the
   balloon "Distant voice".

## What is proved, and what is only tested

A proof covers every input, and a test covers those that it tries. The proofs are about the rules,
and not the page round them. It's only tested that the page hands them what you typed or clicked,
that they always finish, and that it shows and saves their results.

| About | It's proved that | These are only tested |
|-|-|-|
| Unknowns | An unknown answer, new or changed, eliminates nothing. | |
| The name | True answers never drop the treatment that the writer meant, or name another. | Each treatment does get named. |
| Changing an answer | The key lists only the direction's answers and those that a fresh start would ask for. The same answers give the same result, if the direction answered the same questions. | |
| Directions | Their answers all count at once, and keep their places. Parts that disagree give none. | Terms are found, and their answers are handed to the key and marked. |
| The rest is ordinary | It only adds ordinary, unmarked answers, and the line keeps exactly what it's given. It leaves no question, fills in no unknown, and without one leaves one treatment. | It's offered at the right times, and shows beforehand what you'll get. |
| The note | It quotes the whole line, unless that's blank, and asks just the questions that could change the treatment. Each "If…" holds just when its question is needed, and one reply settles the choice. | Its sentences say that, as does the key's "Supposing…". |
| Tails | The house style's tail points at the speaker only if they're in the panel, and runs to the border only if they aren't. | The right treatments have tails, and they're drawn properly. |
| Wording | A balloon's rows join up to exactly your wording. A row's ink is just the pen's writing of its text, or that text in type, less any spaces at its ends. | The pen draws the right shapes, rows break and sit well, and blank lines are told from others. |
| The fit | Each row's box holds its pen points and type, and is inside the outline by a margin that no pen can cross. A proved check sees to that on every drawing. | The outline does grow until it passes the check, and the browser keeps type to its box. |
| Scripts | Each text line that isn't blank is in just one balloon, heading or left-out passage, unchanged and in order. A balloon's wording is unchanged from its first word on. | Lines are cut, trimmed and recognized, the first word is found, and balloons reach the notebook with their Where and answers. |
| Changing or removing a line | It touches only the line that you saw, or an identical one, whatever another tab has done. A change to a line that's gone is kept as a new line. | Identical lines are told apart, and Ctrl+Z keeps to its line. |
| Adding a script | Its lines follow yours, and replace only a lone blank line or untouched sample. | It acts on the newest saved notebook, as Undo does. |
| Undo | A removed line comes back alone, and the others keep their order. All of a clear's lines come back, before any written since. | A removed line goes back to its own place. |
| Saved files | A filter leaves no character that XML forbids, and changes no other. | The file is well formed, and the same whichever answers led there. |

Count any other rule below as only tested. Three things were only checked by hand. The notebook
outlasts a crash of the browser. Type under a pile of accents stays in its box, in the DejaVu and
Liberation fonts. Each drawing looks like its character, on a
[proof sheet](site/src/golden/proof_sheet.txt) that a test holds the alphabet to.

Stet's pages are experimental, and this one has only been tried in Chromium. Nobody has tried it on
a real phone or touch screen, or with a screen reader.

## The rules and limits

### The key

Click an answer, or type its letter. Click an earlier answer to change it, or a specimen for a
closer look.

- **An unknown answer never eliminates a treatment.** An answer about speech doesn't imply that the
  line is spoken, so if the script doesn't say, the key asks "Supposing it's spoken aloud…", and
  keeps the thoughts and the caption.
- **Changing an earlier answer is the same as starting afresh with it.** Later answers are kept for
  as long as a fresh start would ask for them. The key stops at the first new question and forgets
  the rest, even one that it will ask again, since it holds no answer that it doesn't show.
- A wall or a radio decides the treatment, however loud the voice is, so "radio, shouting" is
  lettered like any other radio line.
- **No tail is a guess.** A shout or a song from out of the panel has a treatment of its own, so the
  writer is asked where the speaker is.
- **The rest is ordinary**, or typing O, answers each question that's left with Spoken aloud, In the
  panel, Through the open air, In an ordinary voice or Nobody hears it. It's offered whenever the
  key has a new question, but not while you're changing an answer. It doesn't read the Direction
  field, and keeps every listed answer in its place, with its mark. If "The script doesn't say"
  leaves several treatments, the button shows how many, and leads to the note.
- **The note asks only what would settle the choice,** and so never what the listed answers already
  say. It has the whole line in quotation marks, unless the line is blank. The notebook's queries
  can be copied as one note.

### Directions

The speaker, the direction and Where are optional. Typing a direction changes no answer or mark, and
it counts for nothing in the note's questions until its answers are listed. **Use the direction**
starts the line afresh with them.

A direction may be typed with its parentheses. Each comma-separated part that is wholly one of these
terms, in any case, gives its answers. Where parts disagree, that question stays unanswered.

| Terms | Answers |
|-|-|
| off, op, off-panel, off panel | Out of the panel |
| faint | Faint |
| whisper, whispering | Spoken, Faint |
| shout, shouting, yelling | Spoken, Shouted |
| singing | Spoken, Sung |
| through wall, through door | Spoken, Through a wall |
| radio, phone | Spoken, Over a radio |
| thought, thinking | Thought |
| telepathic | Thought, Mind to mind |

These answers are listed first, are marked "from the direction", and are never forgotten because
another answer changed. One loses its mark if you change it, but not if you choose it again. Back
and Start again remove them like any others, and the key's other rules hold for them too.

### Pasting a script

**Nothing pasted is silently lost or altered.** White space of every kind, and the zero-width space
U+200B, are dropped at each text line's ends. After that, a form feed, a vertical tab, U+2028 or
U+2029 is a line break, and the new lines are trimmed too. Other spaces stay, as do other invisible
characters, so a soft hyphen or a direction mark can still hide a heading.

- A **heading** is "Page" or "Panel" and a number, in any case, followed by nothing or by punctuation
  and any text. Numbers are digits, or words from "one" to "ninety-nine", and "twenty two" needs no
  hyphen. A spread needs "Pages" and a dash, so "PAGES 6-7" is one, and "Page 6-7" is page 6.
  Headings fill in Where. Each script starts with no page or panel, and a new page clears the panel.
- Otherwise a **cue** is an optional number ("3" or "3."), a speaker with capitals and no small
  letters, an optional direction in parentheses, and a colon followed by white space or nothing.
  Empty parentheses are no direction.
- Its **wording** starts after that, and runs to the next blank line, heading or cue, keeping its
  line breaks.
- Everything else is **left out**, as are SFX and cues without wording.

With no direction, CAP or CAPTION is narration. Other speakers get a Speech balloon's four answers,
unless you untick "No direction means plain speech". Both behave as if you had answered, so Next
unfinished passes them by. Only the very names SFX, CAP and CAPTION are special.

The preview shows these misreadings, but doesn't flag them. You can mend the text there.

| Text | How it's read |
|-|-|
| `McCOY: Hello.`, `MARA:Hello.`, `MARA (off) (faint): Hello.`, a name with no colon, or one in a writing system with no capitals | It isn't a cue. Straight after a balloon it's more of the wording, as a description would be. |
| Dialogue that wraps to `page 12, quick!` or `AND IT IS THIS: NEVER` | It looks like a heading or a cue, and is taken for one. |
| `JONAS (OFF) (CONT'D):` | The speaker is "JONAS (OFF)", so nothing says that he's out of the panel. |
| `JONAS (O.P.):`, `CAPTION (MARA):`, `CAPTION (CONT'D):` | The direction gives no answer, and The rest is ordinary makes it a Speech balloon. |
| `JONAS [OFF]:`, `JONAS OFF:`, `1) CAPTION:`, `CAPTION 2:`, `2) SFX:`, `SFX 2:` | All of it is the speaker, so it's plain speech. |
| `MARA: (whisper) In here.` | It's plain speech, and "(whisper)" is lettered. |
| `PAGE 8, PANEL 2` | It's just Page 8. |
| `PAGES 6 AND 7` | It isn't a heading, so what follows stays on the page before. |

If you close Paste a script, its text and tick box are kept until you add the script or reload. Each
new script starts with the box ticked. **Adding a script never overwrites your work:** it replaces a
lone line only if that's the untouched sample, or has nothing at all typed or answered on it.

### Lettering

**Your wording is never altered, and always fits inside the outline.** No capitals or hyphens are
added, and what you type into The line isn't trimmed or cut as a script is. A line with nothing to
see in it is blank, and shows stand-in words. The same words in the same treatment are always drawn
and saved the same way.

- The page has a pen of its own, so it knows where the ink is. The pen letters A to Z, ß, ø, æ and
  œ, and their common accents, and no letter hides its accent.
- Emoji are set in the browser's type, scaled to a box, as is all of a line that has a letter that
  the pen lacks. Type shrinks under a tall pile of accents.
- Each paragraph's rows run the way that its first letter does, as in the field where it's typed.
- The pen draws every kind of space alike. Spaces at a row's ends take no room, and nor does an
  invisible character such as a soft hyphen.
- A row may end at a space, or after "--", "—", "..." or "…" between two letters. The mark stays
  whole, with the word before it. One that opens a line stays with the word after it, even across a
  space.
- A word of up to 40 letters stays on one row, and a longer one runs on to the next. Words that are
  strung together in any other way, as by single hyphens, break at the first one that starts after
  40 characters. Chinese and Japanese break between characters.
- Thai, Lao and Khmer aren't supported. The page takes a phrase for one word, and may cut it
  anywhere after 40 letters.
- **A saved file can be opened.** In a balloon and its file, a vertical tab or a form feed is a
  space, and any other character that XML forbids is the replacement mark, U+FFFD. The notebook and
  the note keep what you typed.

### The notebook and Undo

- **Next line** starts another line. The list, its counts and its buttons show once there are two. A
  line with no Where is headed "No page or panel" if it follows one that has one. You can't move a
  line.
- **Next unfinished** goes round the lines that still have a question. It's also offered beside a
  name or a note, in a window of any size.
- Ctrl+Z undoes typing for as long as you stay on a line, and does nothing to that typing once
  another line has been opened, in any tab.
- A removal can be undone for ten seconds. **The line goes where it would be if you had never
  removed it,** whatever any tab has added, removed or undone since.
- There's no way to tell that place if any tab has since cleared the notebook and not undone that,
  or if what's saved has been damaged. The line then goes before the first that was added later than
  it, or else last. After a clear, that's before all that's been written since.
- **Clear notebook** clears all that's saved, whichever tab wrote it, and leaves one blank line. Its
  Undo stays until you dismiss it, reload or leave the page.
- **Undoing a clear never overwrites your work.** Its lines go before all that the notebook then
  has. So if you remove B from A, B and C, clear, and undo the removal and then the clear, you have
  A, C, B and the blank line.

### Tabs, storage and notices

- Tabs share the notebook, and show the same line.
- **Working on one line never overwrites another.** If another tab has changed the very same line,
  both versions are kept. Identical lines can be mixed up if that tab also removed or put back a
  line.
- The browser's storage has no lock. If two tabs save anything within a few milliseconds, one change
  can be lost, with no notice.
- If storage is full or blocked, a notice says so.
- **An unreadable notebook is reported,** even if the damage comes while the page is open. A notice
  offers the stored text, exactly as it is, as a file, until you dismiss it or leave the page. You
  can work meanwhile, and your first change saves a new notebook in the old one's place, if storage
  has room to keep the old text aside too.
- Damage that leaves valid JSON may go unreported: a line whose "wording" is misspelled opens with no
  words.
- Notices are hidden while Paste a script or a closer look is open, so that they cover none of its
  controls. A removal's ten seconds still run meanwhile.

### Speed

Timed by hand, a keystroke takes about 40 ms with one line in the notebook, and 55 ms with 600. With
3,000, no step took much over a second. A whole book in The line stalls the page: 5,000 words took 4
seconds to paste. With 20,000, the paste took 30 seconds, a keystroke 5 and a reload 8.

## The code, in site/src

```sh
stet run --watch    # serves the page, and rebuilds it as you edit
stet prove          # proves the claims
stet test           # runs the tests, some of which need Chromium
stet release        # writes the site to site/dist
```

| For | Files |
|-|-|
| The key | facts, house_style (the table that all else follows), evidence, key, terms, seating |
| Reading a script | headings, cue_line, reading, spaces |
| The note | cue, circumstances, query |
| The notebook | entry, notebook, places |
| Lettering | alphabet, pen, stacking, text_flow, lettering, svg_text |
| Balloons | geometry, edges, tails, panel, enclosing, balloon |
| Each treatment's look and description | specimen, ink, field_notes |
| State and actions | desk, shelf (storage), gestures, lettered, focus, keyboard, copying, saving, rescue |
| Views | app, slip (with Ctrl+Z), questions, verdict, account, lines, pasting, plate, closer_look, drawing, ornaments, scenery |
| What the tests share | helpers, sample_scripts, proofreader, svg_reader |

Some checks say what the code says in a way of their own, and must stay apart from it. They are the
spec functions, the proofreader (which reads ink back into text), the strict SVG reader, the `Model`
of the notebook's order in places.tests, the table `ordinary_answer` in key.tests, and the writer in
query.tests, who replies to every note from its words alone, by the table `meaning`.

The page uses Stet's look, dialog, toasts, shortcuts and icons. It leaves extra/data_table, since
the notebook and the preview are lists in the script's order, with nothing to sort. It leaves
extra/undo, since Back just takes off the last answer, and undoing a clear has to keep what came
after. It leaves unicode/wrapping, which fills rows to one width and collapses spaces. The list draws
every row, since `row_height` saved only 5 ms, and would hide rows from Find on a phone.
