# Reviews

## 2027-01-08, of commit 7c08c32

Two bugs, both seen in the built page, in Chromium, with one tab.

### 1. Ctrl+Z puts one line's words into another line, and saves them

**Input.** On a first visit, paste and add this:

```
PAGE TWO
JONAS (OFF): Mara?
MARA (whisper): In here.
```

Click in The line, select all and press Backspace. Click Mara's line in the notebook. Press Ctrl+Z.

**Right answer.** Mara's line is still "In here.", whether or not Jonas gets his words back. SPEC.md
says "Her wording is never altered", and she never typed "Mara?" on that line.

**What it did.** Mara's line became "In here.Mara?", and Jonas's stayed empty. The balloons letter
that, and it outlasts a reload. There's no warning, and the cursor needn't be in a field.

The same happened in these ways. Deleting only the end of the line didn't bring it on.

- Cut Jonas's words, remove his line with its ×, and press Ctrl+Z to get it back.
- Empty his line, paste new words, press The rest is ordinary and Next unfinished, and press Ctrl+Z
  twice.
- Empty Speaker or Where in place of The line. Mara's speaker became "MARAJONAS", and with a heading
  of PAGE 12 her Where became "Page 12Page 12".

### 2. After Clear notebook, its notice hides Add to notebook

**Input.** In a window of 1366 by 768, add the script above, and press Clear notebook. Press Paste a
script, and paste it again, as she would to start the next issue.

**Right answer.** Add to notebook can be seen and clicked. README.md has a clear undone after a
script has been added, so adding one shouldn't cost her the Undo.

**What it did.** "The notebook was cleared" lies over the button, hides its label and takes the
click, and never goes by itself. She has to dismiss it, which gives up her only way back to the
cleared lines, or reach the hidden button with Tab. It's the same at 1280 by 720, 1440 by 790 and
1536 by 730. At 1024 by 768, a click on the button's middle presses Undo, and the old notebook comes
back. The button works at 1440 by 900, 1920 by 1080 and 390 by 844.

### For the owner to decide

Each of these was seen, and is allowed by README.md or a ticket, but could hurt a letterer.

1. **A direction that's nearly in the expected form leads to the wrong balloon.** In
   `JONAS (OFF) (CONT'D): Mara?` the speaker is taken to be "JONAS (OFF)", so The rest is ordinary
   offers Speech balloon. It does for `JONAS (O.P.):` too. `JONAS OFF:` and `JONAS [OFF]:` come in
   already named Speech balloon, so Next unfinished never visits them. Should these be read?
2. **A caption with anything added is taken for speech.** `CAPTION 2:`, `1) CAPTION:` and `2) SFX:`
   come in named Speech balloon. For `CAPTION (CONT'D):` and `CAPTION (MARA):`, The rest is ordinary
   offers Speech balloon. Should a caption stay a caption?
3. **A cue that isn't recognized joins the balloon before it.** `McCOY: Hi.` or
   `MARA (off) (faint): Hello.`, straight after `MARA: Eight.`, is lettered as more of Mara's words,
   and her line counts as named. The preview shows this, but doesn't flag it. Should it?
4. **A heading that isn't recognized sends the writer to the wrong page.** After `PAGE FIVE`, a line
   under `PAGES 6 AND 7` and `Panel 1` gets a note headed "Page 5, panel 1". `PAGE 8, PANEL 2` gives
   just "Page 8". Should these be read?
5. **A click outside Paste a script throws away its text,** with any mending that she has done there.
   Should the text be kept until it's added?
6. **Identical lines can be mixed up by a tab that missed a removal.** With two of `MARA (off): No.`
   and the second open, an earlier line was removed from storage without the tab hearing. The rest is
   ordinary then finished the first. Is that rare enough to leave?
7. **Damage that leaves valid JSON isn't always reported.** With one stored `"wording"` changed to
   `"wordinh"`, that line opened with no words and no notice. Is that worth a notice?

### Tried, with nothing found

- 3,920 random moves on the page, against a separate model of the key: directions, unknowns, changed
  answers, Back and The rest is ordinary. The answers, marks, specimens, what the button showed and
  the number of questions in each note all agreed. Each of the 31 different notes was read.
- 47 awkward lines in all fourteen treatments, comparing the ink with the outline pixel by pixel. They
  had tall and flat shapes, a dozen writing systems, emoji and piles of accents.
- The ticket's script at four window sizes, and double clicks at six.
- Two tabs, two clears and a removal undone newest first, full storage, a notebook cut short, a killed
  browser, and a saved file with control characters in its words.
- A script of 3,000 balloons and a line of 5,000 words. No step took much over a second.

Not tried: any other browser, a touch screen, or two tabs saving in the same few milliseconds.
