# Which Balloon Is This?

A field guide for comic letterers. It finds the right balloon for a line of script, or drafts a
query to the writer if the script leaves that open. It runs in the browser, with no server. It's
written in Stet, whose pages are experimental, and has only been tried in Chromium.

1. Type the line. It's lettered in all fourteen treatments of the house style. The speaker, the
   direction and where it comes are optional. **Use the direction** starts the line afresh with the
   answers that its direction gives. Typing a direction changes no answer.
2. Answer up to five questions, by clicking or by typing an answer's letter. Specimens drop away as
   they're ruled out. Click one for a closer look, or click an earlier answer to change it.
   **The rest is ordinary**, or typing O, gives the ordinary answer to every question that's left.
3. If one is left, it's named, and you can save it as an SVG file. If "The script doesn't say" left
   several, copy the note, and change those answers when the writer replies.
4. **Next line** starts another. Your lines stay in a notebook in this browser, and their queries
   can be copied as one note.
5. **Paste a script** previews a whole script, and adds its balloons to the notebook. If you close
   it, its text and tick box are kept until you add the script or reload. **Next unfinished** goes
   round the lines that still have a question, and is offered beside a finished line's result too.
   **Clear notebook** leaves one blank line, and can be undone.

```sh
stet run --watch    # serves the page, and needs Node 22.15 or later
stet prove          # proves the claims
stet test           # runs the tests, some of which need Chromium
stet release        # writes the site to site/dist
```

## How a script is read

White space of every kind, and the zero-width space U+200B, are dropped at each text line's ends.
After that, a form feed, a vertical tab, U+2028 or U+2029 within one is a line break, and the new
lines' ends are trimmed too. Other spaces stay as they are. Text typed into The line isn't trimmed or
cut in this way.

- A **heading** is "Page" or "Panel" and a number, or a spread like "PAGES 6-7", in any case,
  followed by nothing or by punctuation and any text. Numbers are digits, or words from "one" to
  "ninety-nine". Headings fill in Where, and a new page clears the panel.
- Otherwise a **cue** is an optional number ("3" or "3."), a speaker with capitals and no small
  letters, an optional direction in parentheses, and a colon followed by white space or nothing.
- Its **wording** starts after that, and runs to the next blank line, heading or cue, keeping its
  line breaks.
- Everything else is **left out**, as are SFX and cues without wording.

So "McCOY: Hello.", "MARA:Hello.", "MARA (off) (faint): Hello." and a screenplay's name with no colon
aren't cues, and nor is a name in a writing system that has no capitals. Straight after a balloon,
such a line is more of its wording, as a description would be. A line of dialogue that looks like a
heading or a cue is taken for one. The preview shows all of this, but doesn't flag it, and the text
can be mended there. These have to be mended too:

| Text | How it's read |
|-|-|
| `JONAS (OFF) (CONT'D):` | The speaker is "JONAS (OFF)", so nothing says that he's out of the panel |
| `JONAS (O.P.):` | That isn't one of the terms below, so it gives no answer |
| `JONAS [OFF]:`, `JONAS OFF:` | All of it is the speaker, so it's plain speech |
| `CAPTION (MARA):`, `CAPTION (CONT'D):` | It's unfinished, and The rest is ordinary makes it a Speech balloon |
| `1) CAPTION:`, `CAPTION 2:`, `2) SFX:` | The number is part of the speaker, so it's plain speech |
| `MARA: (whisper) In here.` | It's plain speech, and "(whisper)" is lettered |
| `PAGE 8, PANEL 2` | It's just Page 8 |
| `PAGES 6 AND 7` | It isn't a heading, so what follows stays on the page before |

Plain speech arrives named Speech balloon while the box is ticked, so Next unfinished passes it by.

Each comma-separated part of a direction that is wholly one of these terms, in any case, gives its
answers. Where parts disagree, that question stays unanswered.

| Terms | Answers |
|-|-|
| off, op, off-panel, off panel | Out of the panel |
| faint | Faint |
| whisper, whispering | Spoken, Faint |
| shout, shouting, yelling | Spoken, Shouted |
| singing | Spoken, Sung |
| through wall, through door | Spoken, Through a wall |
| radio, phone | Spoken, Over a radio |
| thought, thinking | Thought |
| telepathic | Thought, Mind to mind |

With no direction, CAP or CAPTION is narration. Other speakers get a Speech balloon's four answers,
unless you untick "No direction means plain speech". Both behave as if you had answered.

## Its rules

The proofs cover the rules, and not the page round them. It's only tested that the page hands them
what you typed or clicked, that they always finish, and that it shows and saves their results.
Telling whether a line is blank is only tested too.

**An unknown answer never eliminates a treatment.** This is proved, for a new answer and a changed
one. It's also proved that if your answers are true to what the writer meant, the house style's
treatment for that is never dropped, and no other is ever named. That each treatment does get named
is tested.

**Changing an earlier answer is the same as starting afresh with it.** Later answers are kept for as
long as a fresh start would ask for them. The key stops at the first new question, and forgets the
rest. It's proved that, apart from the direction's answers, it lists only those that a fresh start
would have asked for. It's also proved that the same answers give the same result, in whatever order
you gave or changed them, if the direction answered the same questions.

**A direction's answers are never forgotten because another answer changed.** They're listed first,
and marked "from the direction". One that you change loses its mark, and Back and Start again remove
them like any others. Retyping the Direction field leaves them and their marks as they are, until
you press Use the direction. The other rules hold wherever answers came from.

- It's proved that they all count at once, and that parts which disagree give no answer to that
  question.
- It's proved that once the key knows an answer is the direction's, that answer keeps its place
  whatever you change. Telling the key which those are, and marking them, are only tested.
- Finding the terms in a direction is only tested, and so is which answers a pasted line starts with.

**The rest is ordinary only adds answers.** It goes on through the key from the answers listed, and
doesn't read the Direction field. It's offered whenever the key has a new question, but not while
you're changing an earlier answer.

- It's proved that the listed answers keep their places and their marks, that no question is left,
  and that each new answer is unmarked and one of Spoken aloud, In the panel, Through the open air,
  In an ordinary voice and Nobody hears it.
- It's proved that it never fills in a "The script doesn't say", and that without one it leaves just
  one treatment.
- What it shows beforehand is what you get. It's proved that the line keeps exactly the answers that
  the press gives it. That the name and the fading come from those same answers is only tested.
- It changes no other line: see "Working on one line never overwrites another", below.
- When it's offered, typing O and what's in view on a phone are only tested.

**The note asks only what would settle the choice.**

- It's proved that it asks every question that could change the treatment, and no other. So it never
  asks what the listed answers already say. A direction counts only once its answers are listed.
- It's proved that a question's condition, such as "If it's spoken aloud", holds just when the
  writer's earlier replies leave the treatment hanging on that question. A writer who skips the
  others still leaves only one treatment.
- Putting that into sentences is only tested. On every way through the key, and for everything that
  the writer could mean, a test replies from the note's words alone. The reply has to settle the
  choice, and to fail to with any one answer left out. The key's own "Supposing…" is only tested too.

**No tail is a guess.** It's proved that the house style's tail for what the writer meant points at
the speaker only if they're in the panel, and runs to the border only if they aren't. Which
treatments have a tail at all, and how it's drawn, are only tested. So is the rule that the same
words in the same treatment are drawn and saved the same way, whichever answers led there.

**Your wording is never altered.**

- It's proved that a balloon's rows, joined up, are exactly the line's wording, so there are no added
  capitals or hyphens. Each row's ink is proved to be just what the pen writes for that row's text,
  or else that text in type, less any spaces at its ends.
- It's proved that the note has the whole line in quotation marks, unless the line is blank.
- The pen itself, where rows break and sit, and what's drawn are only tested. The tests' proofreader
  reads ink back into text by its shapes and gaps. It reads every pair of the alphabet's characters,
  every accent on A to Z and a to z, and generated lines. It also reads each treatment on the plate,
  in the closer look and in a saved file.
- It's only tested that a word of up to 40 letters stays on one row, that each row runs the way its
  paragraph does, and that no letter hides its accent.
- That a drawing looks like its character was checked by eye, on a
  [proof sheet](site/src/golden/proof_sheet.txt) that a test holds the alphabet to.

**Your wording always fits inside the outline.** The page letters in an alphabet of its own, so it
knows where the ink is. It's proved that all of a row's pen points are in that row's box, that every
point of the box and of a margin round it is inside the outline, and that the pens are too thin to
cross the margin. The outline grows until it passes a proved check, and that it ever does is only
tested. Emoji and other writing systems are set in the browser's type, scaled to a box. That box is
proved to be inside, but that the browser keeps to it is only tested. Type shrinks under a tall pile
of accents. No test sees that ink, which was measured by hand with the DejaVu and Liberation fonts.

**Working on one line never overwrites another.**

- It's proved that a change or a removal touches only the line that you saw, or one identical to it,
  even if another tab has changed the notebook since. If that tab changed the very same line, both
  versions are kept.
- Telling identical lines apart is only tested, and can fail if that tab also removed or put back a
  line.
- Ctrl+Z undoes typing for as long as you stay on a line, and does nothing to that typing once another
  line has been opened, in any tab. That's only tested.
- The browser's storage has no lock, so if two tabs save within a few milliseconds, one change can
  still be lost. That the notebook outlasts a crash of the browser was checked by hand.

**A line that's put back goes where it would be if you had never removed it,** whatever any tab has
added, removed or undone since. It's proved that Undo adds just that line, and leaves the others in
their order. Its place is only tested, against a model, over drawn moves in one tab and in two.

- There's no way to tell its place if any tab has since cleared the notebook and not undone that, or
  if what's saved has been damaged. Lines are numbered as they're added, and it then goes before the
  first with a higher number, or else last. After a clear, that's before all that's been written
  since.
- Undoing a clear puts its lines before all that the notebook then has, even such a line.

**Nothing pasted is silently lost or altered.** It's proved that each text line that isn't blank is
in exactly one balloon, heading or left-out passage, unchanged and in order. It's proved that a
balloon's wording runs unchanged from its first word to the end of its last line. Finding that first
word after the cue is only tested. So are cutting the text into trimmed lines, telling what each one
is, filling in Where and passing the balloons to the notebook.

**Adding a script or undoing a clear never overwrites your work,** even from another tab. It's proved
that a script's lines follow all that the notebook has, and replace only a lone blank line or a lone
untouched sample. It's proved that Undo puts every cleared line back, before any written since. That
both act on the newest saved notebook is only tested, and the lack of a lock applies here too.

**An unreadable notebook is reported.** A notice offers the stored text, exactly as it is, as a
file. It stays until you dismiss it or leave the page. You can work meanwhile, and your first change
saves a new notebook in the old one's place, if storage has room to keep the old text aside too.
Damage that comes while the page is open is also reported. The notice and its file are only tested.
Damage that leaves valid JSON may go unreported: a line whose "wording" is misspelled opens with no
words.

**A saved file can be opened.** The file goes through a filter, which is proved to leave no
character that XML forbids, and to change no other. That the whole file is well formed is only
tested, with a small, strict reader of the tests' own.

## Choices that the brief left open

- An answer about speech doesn't imply that the line is spoken. If the script doesn't say, the key
  asks "Supposing it's spoken aloud…", and keeps the thoughts and the caption.
- A wall or a radio decides the treatment, however loud the voice is. So "radio, shouting" is
  lettered like any other radio line.
- A changed answer forgets all that came after the first new question, even an answer that will be
  asked for again. Keeping it would mean holding answers that the key doesn't show.
- A shout or a song from out of the panel has a treatment of its own, so the writer is asked where
  the speaker is.
- A row may end after "--", "—", "..." or "…" between two letters, as it may at a space. The mark
  stays whole, with the word before it. One that opens a line stays with the word after it, even
  across a space.
- A word of over 40 letters runs on to the next row. Words that are strung together in any other
  way, as by single hyphens, break at the first one that starts after 40 characters. Chinese and
  Japanese break between characters.
- Thai, Lao and Khmer aren't supported. The page can't tell where their words end, so it takes a
  phrase for one word, and may cut it anywhere after 40 letters.
- A line with nothing to see in it is blank, and shows stand-in words.
- Each paragraph runs the way that its first letter does, as in the field where it's typed.
- The pen letters A to Z, ß, ø, æ and œ, and their common accents. A line with a letter that it
  lacks is all set in type.
- The pen draws every kind of space alike. Spaces at a row's ends take no room, and nor does an
  invisible character such as a soft hyphen.
- In a balloon and its file, a vertical tab or a form feed is a space, and any other character that
  XML forbids is the replacement mark, U+FFFD. The notebook and the note keep what you typed.
- Tabs share the notebook, and show the same line.
- The notebook's list, counts and buttons show once it has two lines. A line with no Where is headed
  "No page or panel" if it follows one that has one.
- A script replaces a blank line only if nothing at all has been typed or answered on it.
- Each script starts with no page or panel, and with the plain speech box ticked.
- A spread needs "Pages" and a dash, so "Page 6-7" is page 6. "Twenty two" is read as "twenty-two".
- Other invisible characters, such as a soft hyphen or a direction mark, stay at a text line's ends,
  and can still hide a heading.
- Only the very names SFX, CAP and CAPTION are special, so "SFX 2" is a speaker. Empty parentheses
  are no direction.
- A direction may be typed with its parentheses. Choosing a marked answer again keeps its mark.
- The rest is ordinary keeps "The script doesn't say", like any listed answer. If that leaves several
  treatments, the button shows how many, as an answer does, and leads to the note.
- Next unfinished is offered beside a name or a note, in a window of any size.
- Clear notebook clears all that's saved, whichever tab wrote it. Its Undo stays until you dismiss it,
  reload or leave the page.
- Notices are hidden while Paste a script or a closer look is open, so that they cover none of its
  controls. The ten seconds for undoing a removal still run meanwhile.

## The code, in site/src

| For | Files |
|-|-|
| The key | script, house_style (the table that all else follows), evidence, key, terms, seating |
| Reading a script | headings, cue_line, reading |
| The note and the notebook | cue, circumstances, query, notebook, places |
| Lettering | alphabet, pen, stacking, direction, lettering, svg_text |
| Balloons | geometry, edges, tails, panel, enclosing, balloon |
| Each treatment's look and description | specimen, ink, field_notes |
| State and actions | desk, keyboard, saving, rescue |
| Views | app, slip, questions, verdict, account, lines, pasting, plate, closer_look, drawing, ornaments, scenery |

It uses Stet's look, dialog, toasts, shortcuts and icons. It leaves extra/data_table, since the
notebook and the preview are lists in the script's order, with nothing to sort. It leaves extra/undo,
since Back just takes off the last answer, and undoing a clear has to keep what came after. It
leaves unicode/wrapping, which fills rows to one width and collapses spaces.

Timed by hand, a keystroke takes about 40 ms with one line in the notebook, and 55 ms with 600. The
list draws every row, since `row_height` saved only 5 ms, and would hide rows from Find on a phone.
A whole book in The line stalls the page: 5,000 words took 4 seconds to paste, and 20,000 took 30.
