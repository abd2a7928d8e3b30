# Front Matter

Front Matter is a form that helps the corresponding author of a paper to get a journal submission
right. She enters the authors, their institutions, their roles and the funders, and then pastes the
manuscript and its captions. The page numbers the institutions, and finds figures and tables that
are uncited, missing or first mentioned out of order. It gives her a title page, a contribution
statement and a submission record.

It runs in the browser, with no server. It's written in Stet, whose pages are experimental, and it
has only been tried in Chromium.

## Running it

    stet run --watch    # serves the page at http://127.0.0.1:8080
    stet test           # runs the tests
    stet prove          # proves the claims
    stet release        # writes the site to site/dist

## Using it

The page opens on an invented paper with 21 authors and some mistakes to mend. Press **Start my
own** for a blank form, and go through the tabs. Each tab counts what's still open in it.

1. Enter the paper and its authors, or paste the authors from a spreadsheet. Drag them into order,
   and type a label for any who don't go by the initials that the page gives them.
2. Say whether institutions that look alike are the same, tick each author's roles, and add funders.
3. Paste the manuscript and its captions. Each figure and table gets a verdict and a line that shows
   where it's cited, and each citation is marked in the text.
4. Take away the three documents, as Word files, as text or on paper.

A submission is "Ready to submit" when it has no problems. Advice, such as a funder who isn't named
in the manuscript, doesn't hold it back. The form is saved in the browser as you type, and **Save
record** gives a JSON file that you or a coauthor can open again.

### An example

Press **Start my own**. Under **Authors**, press **Paste a list**, paste these lines, and press
**Add 3 authors**.

    Ana Ruiz | Lima Institute; Oslo University
    Bo Li | Oslo University
    Abe Roy | Accra College; Lima Institute

The title page now has this byline.

> Ana Ruiz<sup>1,2</sup>, Bo Li<sup>2</sup> and Abe Roy<sup>1,3</sup>
>
> <sup>1</sup> Lima Institute, <sup>2</sup> Oslo University, <sup>3</sup> Accra College

Under **Manuscript**, paste this into **Manuscript text**.

    Kelp grew (Fig. 2). The otters came back (Figs. 1–3), and then left (Fig. 5).

Paste these lines into **Figure and table captions**, and type 4 in **Main figures declared**.

    Figure 1. Sites.
    Figure 2. Kelp.
    Figure 3. Otters.
    Figure 4. Tides.

The page gives these verdicts. **Finish** lists the three faults, with all else that the form lacks.

| Figure | Verdict | Why |
|-|-|-|
| Figure 1 | In order | The range cites it. |
| Figure 2 | Out of order | It's first mentioned before Figure 1. |
| Figure 3 | In order | The range cites it. |
| Figure 4 | Uncited | It has a caption and no citation. |
| Figure 5 | Missing | It has a citation and no caption. |

## What's proved, and what's only tested

The proofs hold for every input, but don't rule out a crash or a hang. None depends on a check at
run time. Two large jobs are only tested, and many of the rules rest on them.

- **Reading pasted text is only tested.** Citations, captions, notes, headings, tables' rows and
  lists of authors are found by rules of thumb, and the proofs begin with what was found. So a
  misreading can make a faulty paper "Ready to submit", and it's worth looking over the marked
  manuscript. [Known limits](#known-limits) has cases.
- **The page around the rules is only tested.** That's whether each field, drag and button makes the
  right change, whether each check is handed the right text, and what's then drawn, copied, printed
  or saved.

### Proved of authors and institutions

- **Institutions are numbered by first appearance, with no gaps, however the authors are
  reordered.** The title page lists each one once, from 1. The byline has every author in order,
  with just her own numbers, from low to high. How a name is spelled out is only tested.
- **Moving an author changes only the order.** She lands before the one she was dropped on, or last.
  The others keep their order, and everyone keeps her details.
- **No two authors have the same label,** typed or not, even with the stop that ends a sentence. One
  that's worked out is the first of "W.Z.", "W. Zhang" and "Wei Zhang" that's its author's alone,
  and namesakes are numbered in the byline's order. Making those forms from a name is only tested,
  and so is telling which labels read alike.
- **A typed label is used as typed,** unless it reads like the label of an author who typed none, or
  like one typed for an earlier author. Then it gets a number, and reads like nobody else's. Authors
  with a blank field keep their labels. Dropping spare spaces, knowing a blank field and picking the
  lowest free number are only tested.
- **Typing a label changes one field of one author.** So it never changes the byline, the
  institutions' numbers, or anyone's roles or grants.
- **The statements credit the right people.** The contribution statement, in either grouping, gives
  each label just its author's roles. The funding statement gives each named funder just its
  recipients' labels. With no funder named, there's a statement only if she said that there was no
  funding. Splitting the grant numbers is only tested.
- **Only "Merge as this" and the "Rename or merge" dialog can merge institutions.** No other edit
  swaps one of an author's institutions for another, and a name that's added is never respelled to
  match one that's there. This proof rests on Stet's experimental model of a page. It's only tested
  that duplicates are guessed, and that those two wait for a press and merge the names that they
  show. So are Undo, Redo, another tab's changes and opening another form, which each replace the
  whole form.
- **A merge changes only that name.** Everyone at one name moves to the other, and nothing else in
  the form changes. An author's institutions stay in order, and if she had both, she keeps the
  earlier place.

### Proved of the figures and tables that were found

- **A figure or table counts as cited exactly when a citation names it, or has it within a range.**
  Noticing a range, and where it ends, is only tested.
- **Each one that's captioned or missing is listed once, with exactly the [verdicts](#verdicts) that
  it deserves.** None at fault is left out. Reading the declared numbers, matching each to its
  series and wording the findings are only tested.
- **Tables and figures never stand in for each other.** No list or range has both. A table's
  citations, captions and declared number never make a figure cited, missing or out of order, nor
  the reverse. Telling which of the two is named, and in which series, is only tested.
- **What's recognized as a caption or a table's row cites nothing and adds no words.** Other text
  keeps its citations, except in a note to the typesetter or under a heading of references or
  legends. Recognizing them is only tested, and a caption that's missed cites its own figure.
- **A line loses its first or last word exactly when that's a [line number](#line-numbers).** No
  line is lost or moved. Knowing a bare number and cutting it off are only tested.
- **She's told of figures and tables that went unchecked.** One that's named in unchecked text gets
  advice, unless it has a caption or is already reported missing. So does a name that the page can't
  check. This advice never holds a paper back. Finding those names is only tested.
- **In a paper that's "Ready to submit", the cited figures and tables are just the captioned ones,**
  in order and with no gaps. The main ones are as many as were declared, and within any limit. The
  number of figures has to be declared, and so does that of tables if there's a main one. Only a
  problem holds a paper back. Reading the limit is only tested, and so is what the other checks
  find.

The record file is proved to be given the same status, labels and institutions' numbers as the
documents, and as many figures and tables. Everything else is only tested, including the printed
record, the word count and its limit, and the checks of grants, title, emails and ORCID iDs. The
Word files have been checked as ZIP and XML, but haven't been opened in Word.

## Known limits

These are known and not mended. [The rules in detail](#the-rules-in-detail) give others, beside the
guesses that cause them.

### A faulty paper can be "Ready to submit"

- A list of what's enclosed counts as first mentions. So "This PDF file includes: Figures 1 to 3"
  hides any of them that's uncited or out of order. "A.R. prepared Figures 1–3" and "Additional file
  1: Figure S1. Map." hide uncited ones too.
- An amount after "to" or "and" can cite a figure or table, as the 3 does in "from 2 in Fig. 1 to 3
  in Fig. 2" and "We rounded Tables 1 and 2 to 3 decimal places".
- "Compare the growth curves in Fig. 1 to Fig. 3" cites Figure 2, though "Compare Fig. 1 to Fig. 3"
  doesn't.
- "Fig. 2S", "e-Figure 2", "(Supplementary Material, Fig. 2)", the note "---- Figure 2 ----" and a
  web address that ends in "/figure2.R" all cite the main Figure 2.
- Only the nearer name is taken for another paper's, so "(their Fig. 3 and Table 1)" cites her Table
  1, and "Fig. 1 and Table 3 of Ito (2019)" cites her Figure 1.
- A caption in the manuscript cites itself if it has a line number from a run of fewer than ten. So
  does one just below "Supplementary Figures", unless the box has it word for word.
- "Figure. 2", "Table-1", "Fig. Suppl. 1" and "Fig. 2 in March (2020)" aren't noticed, so nothing
  says that they're missing. Nor is Figure S2 in "Figs. S1 and 2".
- In the captions box, a bare "Figure 2." counts as Figure 2's caption, and so does "Figure 2—figure
  supplement 1". A caption's "as in Fig. 7" gets no advice when there's no Figure 7, unless that
  caption is in the manuscript too.
- A paragraph that opens with "Figure 1 Panel A shows", "Table 2.1 lists" or "Table 2 [12] lists" is
  taken for a caption. So its words aren't counted, and a missing figure that it cites only gets
  advice.
- Below "Funding", a heading of her own such as "Case report" doesn't start the word count again.
- She isn't asked whether an institution that ends in "USA" is the one that ends in "United States",
  or whether a name is the same with and without "(MIT)". Each gets a number of its own.
- A name that has only invisible marks counts as entered.

### A sound paper can be held back, and she can't overrule it

- "12 mice in Table 1 and 30 in Table 2" cites Table 30, and "We scaled the values in Figs. 1 and 2
  to 100%" cites Figures 1–100. "Tables 2 and 3 and I think" cites Table 1, and "We picked figs 3
  weeks later" cites Figure 3.
- A sentence that's wrapped between "The model reproduces" and "Figure 2. It fell." leaves Figure 2
  uncited, since its second line is taken for a caption.
- Figure 2 is captioned twice if its figure supplement has a caption too. One caption for a plate,
  such as "Figures 1–3. Kelp.", leaves all three missing.
- A table's rows count toward the word limit if its title is on the line below "Table 1", unless the
  box has that caption word for word. So does an appendix or a supplement, from a subheading such as
  "Methods" on.

### Authors can come out wrong

The dialog shows how each pasted author was read, but nothing points these mistakes out.

- The headings "Forenames" and "Surnames" aren't known, so half of each name is lost. With no
  headings, a first row such as "Lisa | Given | RMIT" is taken for them, and "De Silva, MD" has the
  given name De.
- The columns "Affiliation 1 city", "Primary affiliation country" and "Institution postal code"
  become institutions. So does "N/A" under "Affiliation 2", and with no headings, "ORCID:
  0000-0002-1825-0097".
- A "Department" column is left out, and so is a second institution on a row of its own. Two
  institutions on two lines of one cell become one, unless a semicolon is between them.
- Quotation marks in one cell, as in `Università di Napoli "Federico II"`, break another author's
  row if that has a cell with a line break.
- "Writing – original draft, review & editing" gives only the first role. With no headings,
  "Software, Writing – original draft preparation" gives no role, and becomes an institution.

There are also two faults in the page itself.

- A double click on the × beside one of an author's institutions removes the next one too.
- With two names in Arabic side by side, the byline draws the second leftmost, and its star for the
  corresponding author against the first.

## The rules in detail

What's said here of figures goes for tables too, unless [Tables](#tables) says otherwise.

### Verdicts

- A figure is **uncited** if it has a caption and no citation.
- It's **missing** if it has no caption, though it's cited, or a later figure has a caption, or it's
  within the number of main figures that was declared. Only a caption in the captions box counts.
- It's **out of order** if a lower-numbered figure is first mentioned after it. Main, Extended Data
  and supplementary figures are ordered separately, and each series runs from 1 to 999.
- It's **captioned twice** if it has more than one caption.
- It's **not declared** if it's a main figure with a caption, past the number that was declared.

### Citations

- Citations are read by rules of thumb for English, and a doubtful one is guessed at, with no
  warning. Point at a marked citation, or tab to it, to see how it was read.
- "Supporting Figure 1" and "Suppl. Data Fig. 1" are Figure S1, and "Ext. Data" and "ED" are
  Extended Data. Supplementary figures may also be written as "S1–S3 Figs". "Fig. 3 in the
  Supplement" is the main Figure 3.
- "Fig. 3 of ref. 12", "Fig. 3 in Ito (2019)" and "their Fig. 3" are another paper's, and cite
  nothing. But "(Ito 2019, Fig. 3)" is her own Figure 3.
- "Fig. 2a–c" is panels of one figure. Panels may also be written "1 A", "1, A and B" or "1Ai".
- Numbering by chapter or appendix isn't understood, so "Figure 2.1" is Figure 2, as is "Figure
  2—figure supplement 1".
- "Fig. (1)", "Figs. (1)–(5)" and "Figs. (1, 2)" are read as if they had no brackets. It takes
  brackets on the first number, so "Fig. 2 and (3)" is one figure. After "figure" in lower case,
  they're a reference, as in "this figure (12)", unless it opens a phrase or follows a word such as
  "in" or "see". Brackets with words in them, as in "Fig. (1, top)", cite nothing.

### Ranges

- A range keeps its series, as in "Supplementary Fig. 1–Fig. 3".
- A range that's written backward, as in "Figs. 3–1", mentions Figure 3 first, and "Figs. 21–3" is 3
  to 21.
- A range with "to" is whole in "Figures 1, 2, and 4 to 6", and where its citation opens a sentence,
  as in "Table 1 to 3 list the sites". There it's only an amount before a plural noun, a capital, a
  usual unit, "decimal" or "significant".
- In mid-sentence, "Table 1 to 3" and the end of "Tables 1–3, and 5 to 7" need a stop or a usual
  word after them. Or that can be a word such as "as", if the singular follows "see", "seen in" or
  "shown in". So "we put Table 1 to 3 online" cites only Table 1.
- A range that starts at a panel whose letter is no unit is a range of figures, however it ends, as
  in "(Figs. 1, 2, 5a–12d)". So a chemist's "In Fig. 2, 3a–3f" cites Figure 3. The letters d, g, h
  and j to z may be units, so "5d–12d" is guessed at as the next section says. So are "4C–37C",
  "2D–3D", "5 A–10 A" and "1e-5", and "5a to 12", which may be no range.
- A letter and a number with a hyphen between them are a name, as in "Fig. 2, U-87 cells", so "Figs.
  1 B-3" needs a dash to be a range.

### Where a list ends

- "Figs. 2, 3" is two figures, and "In Fig. 2, 3 mice" is one. In a sentence that opens with "In
  Fig." or "As shown in Fig.", a comma before a counted thing ends the list, as in "In Figs. 2a and
  b, 30 mice died".
- A list goes on past an aside such as "(top)". After "Figs.", it goes on past a semicolon if the
  next number has a panel or an S, since a bare one may be a reference.
- A list goes on after "and 2," if its next numbers end the phrase, as in "(Figs. 1 and 2, 3–5)". A
  range there also counts before a usual word such as "for", or with "see" before the list, such as
  "too". If the list opens a sentence, it counts unless a plural noun, a capital or a usual unit
  follows, so a rare unit in lower case is mistaken for a verb. Otherwise it's an amount.
- After a comma, a number or a range with a usual unit, such as "10–20 min", ends the list.
- A letter that may be a unit or a panel, as in "24h" or "7d", is a unit if its number is ten or
  more past the last figure, or if it follows the "and 2," of a list with no panels. So "(Figs. 1
  and 2, 6h)" doesn't cite Figure 6. But the very next number is a figure, as in "(Figs. 1 and 2,
  3h)". So is one that the plural needs, as in "(Figs. 1, 24h)", which cites Figure 24.

### Notes to the typesetter

A note such as "[Figure 2 about here]" or "[Insert Figure 2]" cites nothing.

- Square brackets are a note, wherever they stand, if they open with "Insert" and then a figure's
  name, or if they open with such a name and end in "here". Nothing in one is cited, however many it
  names. It may be wrapped, but not across a blank line. In mid-paragraph its words are counted, and
  a figure that's named only there gets no advice.
- A note in mid-paragraph with no square brackets, such as "(Fig. 2 and Table 1 about here)", covers
  all that it lists if one of them is a table.
- Brackets that hold only figures, such as "[Figure 5]", are a note if they have a line to
  themselves, unless the next line goes on in lower case. A blank line doesn't, nor does a caption
  or a word with a capital in it, such as "mRNA". But "p53" does.

### Captions

- A paragraph is a caption if it opens with one figure's name and goes on to a stop, a title or
  "related to". It may follow a bullet. "Figure 1A. Kelp" and "Fig. (1). Kelp" are no captions, so
  in the box they leave Figure 1 missing, and in the manuscript they cite it.
- A title's first word has a capital, a digit or a Greek letter, and may follow panel letters or an
  aside in brackets. But if a usual verb comes next, as in "Fig. 2 A and B show growth", it's a
  sentence. So "Fig. 2 A tracks growth" is mistaken for a caption, and "Fig. 2 a map" for a
  sentence.
- A caption that says "continued" isn't a second caption. A line with only a name and then
  "continued" or "cont.", with or without a comma, is read as "Table 1 (continued)" is: it cites
  nothing, and the rows go on below it. With more words, as in "Table 1 continued the trend" or
  "Table 1 continued on next page", it's a sentence.
- After a line that seems to run on, such as "with lamps on", "Figure 2. Counts" may begin a caption
  or end a sentence. In the captions box it's a caption unless Figure 2 has another, so a wrapped
  mention there can hide that a caption is missing. In the manuscript it's a caption only if the box
  has that whole caption, word for word, and the same goes for a caption's later paragraphs.

### Headings and the word count

- A reference list cites nothing. It ends at the next usual heading that's on a line of its own,
  such as "Methods", "Experimental Procedures", "Appendix A" or "Supplementary Methods". A heading
  of her own making doesn't end it, so the text below that isn't checked.
- "Table legends", "List of tables" and "Figure and table captions" are among the headings of
  legends.
- The word count leaves out captions, tables' rows, references, the usual headings and back matter
  such as the acknowledgments, appendices and supplementary sections.
- A line that looks like a heading is part of a sentence if the line just above it ends in a comma
  or a small word such as "in", "the" or "see". That's the whole test, so a real heading there is
  missed, except below a caption that ends like "lamps on". And a wrapped "Appendix 1." is still a
  heading after any other word, such as "consult", or after a blank line. So is a sentence's first
  line, if it has only the name.
- With a word in lower case after its number, as in "Appendix A.1 gives the proof", a line is a
  sentence.

### Line numbers

- In either box, ten or more lines in a row, blank ones aside, have line numbers if each begins with
  a bare number one higher than the last, or each ends with one. Those aren't read, previewed or
  counted. The box keeps them, and a line under it says that they were left out.
- A bare number is digits with a space between them and the text, so "12." and "12Kelp" stay. So do
  shorter runs, and numbers on every fifth line. Anything else that fits loses its numbers too, such
  as a table's rows, or ten lines that just say "Figure 1" to "Figure 10".

### Advice about what wasn't checked

- The preview marks whatever it skips as "Not checked". For the advice about figures that are named
  there, that text is read like any other. So "Fig. 9" in a reference is listed, and "Fig. 9 of Ito
  (2019)" isn't. Nor is a name such as "Figure A1" that's only there.
- The names that the page can't check are listed once each, from the checked text and from the
  starts of lines in the captions box. Those have up to four letters before the number ("Figure A1",
  "Fig. EV2", "Figure S-1"), or a capital or a Roman numeral in its place, or begin with "eFigure",
  "sFigure" or "Appendix Figure". "Figs. A1–A3" gives all three. They get no verdict, so a paper can
  be ready with one that's uncited or has no caption.
- Other words before "Figure" aren't noticed, so "Online Figure 1" is Figure 1. A name after a list,
  as in "(Figs. 1 and 2, P14)", can be mistaken for a figure's.
- A list isn't checked past a name that can't be checked, so "Figs. A1 and S2" doesn't cite S2.

### Tables

- Each series of tables is ordered apart from the others and from the figures, and a series doesn't
  carry over from a figure to a table or back. So "Supplementary Fig. 1 and Table 2" cites the main
  Table 2, and "Fig. 1–Table 3" cites just those two.
- In "Figs. S1 and S2, S3 and S4 Tables", the figures keep what their plural or their first range
  needs, and the rising S numbers after that are the tables'.
- The word has to be whole, so "Tab. 2" cites nothing.
- In lower case, "table 2" is a citation only if it opens a phrase or follows a small word such as
  "in", "see" or "and". So "the water table 2 m down" isn't one, but nor is "we updated table 2",
  and "sat on table 2" is, as is any that opens a paragraph. "supplementary table 2" and "S2 table"
  always are. A wrapped line such as "table 1.5 m down" is no caption.
- After "Table" or "Tables" with a capital T, a main table may have a **Roman numeral** in capitals,
  from I to XXXIX. "Table IV" and "Table IVb" are Table 4, and are listed so. Others get advice,
  such as "Table XL", "Table SII" and "Supplementary Table II". Later in a list, an "I" before a
  word is the pronoun, as in "In Table II, I show", unless it ends a range or follows the plain
  "and" of a plural. "(Table 2, IV)" is one table, and "Tables II–XL" cites only Table 2, with no
  advice.
- Their captions go in the same box as the figures', in any order, and each ends the one above it.
- In the manuscript, a table's **rows** are the lines after its caption that have a tab after some
  text, even if only one cell is filled, once line numbers are left out. They end at the first other
  line that isn't blank, such as a paragraph that's only indented by a tab. The caption and its rows
  are "Not checked", and a row is never a heading.
- So a row that has lost its tabs ends a table, as do ten rows of two cells whose first counts up,
  since those lose their numbers. A line number at the end takes one tab with it. A heading or a
  paragraph with a tab in it or after it is one more row, if it comes straight after them. Rows
  under "Table A1", which is no caption, are read as text.
- **Main tables declared** is a number from 0 to 999. It may be blank so long as no main table is
  cited or captioned. Anything else is a problem.
- The **limit on figures and tables** counts each main figure and main table once, whether it's
  captioned or missing. Going over it is a problem, and so is a limit that isn't a whole number.
- Tables are listed after the figures, on the page and in the record, and apart from them in the
  record file.

### Pasted authors and their institutions

- A column is known by its heading, so "First affiliation" is an institution and "Institution email"
  is an email. An author gets the first email in her row, and unknown columns are left out. "Name"
  is the whole name, or the part that the other columns lack. With no headings, a name fills two
  cells if it seems to in most rows of the same length.
- A number, with or without a stop, is a place in the list. It's never part of a name, and with no
  headings, a cell that has only a number is left out, unless it's an ORCID iD.
- A name loses a leading Dr or Prof, with or without a stop, if two or more words of it remain. "DR"
  stays, since it may be initials. With no headings, "Dr. Ana | Ruiz" is one name only if an
  institution follows or most rows are split so, since it looks like "Dr. Ruiz | Yale".
- After a name of two or more words, in one cell or several, these degrees are dropped, in these
  capitals and with or without a comma or stops: PhD, MD, MSc, MPH, BSc, DSc, ScD, DPhil, MPhil,
  DrPH, PharmD, MBBS, MBChB, MBA, DVM and DDS. So are MS, MA, BS, BA, RN, DO and JD, with a comma
  and no stops. "Rahman, MD" is MD Rahman, but "Gil Paz, M.D." loses its initials. A name that ends
  in any other degree is left for her to mend, and a typed name is never changed.
- Jr., Sr., II, III or IV goes after the family name, with no comma, though "Ivanov, IV" is IV
  Ivanov.
- Institutions that are spelled exactly alike, apart from spacing, are one without being asked
  about, whether they were pasted or typed.

### Labels

- Two labels **read alike** if they differ only in case, accents, spaces, or marks other than stops,
  such as hyphens and invisible ones. A Cyrillic "А.К." differs from "A.K.".
- A last stop never tells two labels apart, since "M.P" ends a sentence as "M.P.". Nor does one
  before a last number, or the stop of "Jr.". So Arun K and Anil K. get their whole names, and Arun
  K and Arun K. are namesakes: "Arun K (1)" and "Arun K. (2)".
- A suffix after the family name, whether pasted or typed, gives no initial and appears in the
  longer labels, as in "J. Smith Jr.".
- What's typed in an author's **Label in the statements** is her label in the list of authors, in
  both statements, in the record and in its file. Spaces at its ends are dropped, and a run of them
  becomes one. Its capitals are kept, and it gets a stop only to end a sentence.
- While that field has nothing that can be seen, such as only spaces or zero-width marks, it counts
  as blank. Her label is then worked out from the names, and is the field's placeholder. So clearing
  all the fields gives the old labels back.
- A typed label that needs a number takes the lowest free one from 2, as in "M.P. (2)". Its field
  says so, and there's advice.
- It may be the label that another author gave up by typing her own. Nothing checks that it suits
  the name, or that it has no comma.
- A grant's recipients are picked by name, and not by label. A pasted list never fills the field.

### Saving and Undo

- What's in a dialog or in the field that adds an institution isn't saved until it's added, and a
  browser that's killed can lose its last minute.
- Undo works until the page is reloaded. What's typed in one visit to a field is undone as one step,
  but wiping two or more characters at once begins another.
- The documents can be taken at any time, and the record says whether it's a draft.
- A form or a file from before there were typed labels or checks of tables opens with those fields
  blank.

## The code

In site/src, people/, figures/, manuscript/, checks/ and documents/ hold the rules, with no vars or
views. form.stet keeps the submission, results.stet works out all that follows from it, and views/
draws that. A table is a `Figure` there too, in a series whose noun is `:table`, so one set of rules
and proofs covers both.

To follow how text is read, start at manuscript/reading.stet for a manuscript, at
figures/citations.stet for one paragraph's citations, and at people/pasted.stet for a list of
authors. Tests are filed by subject beside the code, and those that read a manuscript through the
page are in views/reading/.

The page uses Stet's look, panes, sortable, data_table, undo, uploads, icons, tabs, dialog, menus,
toasts, tooltips and combobox. It leaves these parts:

- **MultiSelect** picks a grant's recipients but not an author's institutions, since a comma ends an
  entry there, and institutions' names are full of commas.
- **diff_view** shows a text before and after a change. Two spellings of an institution are equal
  choices, each with its own button.
- **code_view** is for lines of code. The manuscript is prose, and each mark needs its own color,
  tooltip and place to scroll to.
- **shortcuts** isn't needed, since the page has no keys of its own.
