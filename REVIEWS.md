# Reviews

Bugs 1 to 4, 7 and 8 have since been fixed. So have four of the gaps: Undo of a cleared "M.P.", "Fig. 1
and 3–5 list it", a pasted "Dr." and a pasted column of places. The rest are open.

## 2027-01-08, at 1a43df0

**Tried:** some 300 handwritten citations, captions, notes, tables and pasted sheets, and 30,000
generated jumbles, none of which panicked. On the page: typed labels, dragging, a double press on a
merge, two tabs, full storage, a record file reopened and one cut short, Undo after a blank form, and
control characters in a Word file. In Chromium, a key took 0.1 s with 10,000 words, 1.4 s with 80,000
numbered by line, 1 s with a table of 5,000 rows, and 0.3 s with 500 authors at 250 institutions.
No claim was contradicted. Word and a real spreadsheet weren't at hand.

### Bugs, worst first

Each was seen on the page, in a form that was otherwise ready. In the inputs, ⏎ is a new line and ⇥
is a tab.

1. **A note to the typesetter can cite its figure, so an uncited figure is passed.** Caption and
   declare two figures, and paste `It grew (Fig. 1). [Insert Figure 2]`.
   - Right: "Figure 2 is never cited", as when the note has its own line. README.md gives this very
     note as one that cites nothing.
   - Seen: "Ready to submit", with no advice. The same goes for `[Insert Table 1]` and `[Figure 2
     should be placed here]` within a paragraph, for Figure 1 in `[Insert Figure 1 and Figure 2 about
     here]` there, and for `[Insert Figure 2. Kelp.]` even on its own line.
2. **"Table 1 continued" cites Table 1, so an uncited table is passed.** Caption and declare one
   figure and one table, and paste
   `It grew (Fig. 1).⏎Table 1. Kelp.⏎Site⇥Mass⏎A⇥3⏎Table 1 continued⏎Site⇥Mass⏎B⇥4`.
   - Right: "Table 1 is never cited", as with "Table 1 (continued)". No sentence mentions it, and
     README.md says that a caption never cites its own table, whose rows aren't counted.
   - Seen: "Ready to submit", with no advice. The rows below that line count as main text. "Table 1
     cont.", "Table 1, continued" and "Fig. 2 continued" cite themselves too.
3. **A range with "to" is cut to its first figure after ", and".** Caption and declare four figures,
   and paste `It grew (Figs. 1–3). The loss is seen in Figures 1, 2, and 4 to 6 as a dip.`
   - Right: Figures 5 and 6 are missing, as they are without the comma before "and". SPEC.md says
     that a range cites every figure within it.
   - Seen: "Ready to submit". With six captions, it says "Figures 5 and 6 are never cited". "Tables
     1, 2, and 4 to 6 list the sites" loses Tables 5 and 6 too, and "Table 1 to 3 list the sites"
     loses 2 and 3.
4. **Two authors can be printed with one label.** Enter Arun / `K` with the role Software, and Anil /
   `K.` with Validation. Type no labels.
   - Right: labels that a reader can tell apart, as SPEC.md requires. README.md already holds typed
     labels to this, "since 'M.P' ends a sentence as 'M.P.'".
   - Seen: "Software: A. K." and "Validation: A. K.", with "Ready to submit" and no advice.
5. **A pasted city or country becomes an institution.** Paste the authors
   `Name⇥Affiliation 1⇥Affiliation 1 city⇥Affiliation 1 country⏎Ana Ruiz⇥Yale⇥New Haven⇥USA⏎Bo Li⇥MIT⇥Cambridge⇥USA`.
   - Right: two institutions, as when the headings have no "1". A country isn't an institution.
   - Seen: "1 Yale, 2 New Haven, 3 USA, 4 MIT, 5 Cambridge", with both authors at number 3. "Primary
     affiliation country" and "Institution postal code" are taken for institutions too.
6. **Quotation marks in one pasted cell break another author's row.** Paste
   `Name⇥Affiliations⏎Ana Ruiz⇥"Yale University;⏎MIT"⏎Di Wu⇥Università di Napoli "Federico II"`,
   where Ana's cell is quoted because it has a line break.
   - Right: two authors, with Ana at Yale University and MIT, as without `"Federico II"`.
   - Seen: a third author called `MIT"`, and Ana only at `"Yale University`.
7. **A column of places can replace the pasted names.** Paste
   `Author #⇥Name⇥Institution⏎1.⇥Ana Ruiz⇥Yale⏎2.⇥Bo Li⇥MIT`.
   - Right: Ana Ruiz and Bo Li, as when the numbers have no stops. README.md says that a column is
     known by its heading.
   - Seen: two authors called "1." and "2.".

### For the owner to decide

These may be deliberate, and README.md names most of them. Each was tried, and could hurt a user.

**A paper is "Ready to submit", with no advice, though a figure or a table is at fault.**
- Another paper's, or the supplement's, passes for her own: "(Ito 2019, Fig. 1)", "(Supplementary
  Material, Fig. 1)", the table in "(their Fig. 3 and Table 1)", and the figure in "Fig. 1 and Table
  3 of Ito (2019)".
- A caption that's left in the manuscript cites itself if it begins "Figure 2A." or "Fig. (2).", or
  if it has a line number from a run of fewer than ten.
- "Tab. 2" isn't noticed, so nothing says that Table 2 is missing.

**It's ready, with advice only.**
- "Figure A1" needs no caption.
- Nor does a figure that's only cited below a heading of her own after the references, or in a
  paragraph that opens "Figure 1 Panel A shows". Such a paragraph is taken for a caption, as is one
  that opens "Table 2.1 lists" or "Table 2 [12] lists", so its words aren't counted either.

**A sound paper is held back, and she can't overrule it.**
- "Supplementary Fig. 1 and Table 1" cites the main Table 1, and leaves Table S1 uncited.
- "Tables 2 and 3 and I think" cites Table 1.
- A table's rows count toward the word limit if its title is on the line below "Table 1" and the box
  doesn't have that caption word for word, or if it has two columns and ten years in a row.

**People and limits.**
- A typed label may have a comma, so "A. Roy, A. Ruiz" credits two other authors, with no advice.
- The Cyrillic "А.К." and the Latin "A.K." are left as two authors' labels.
- "Yale University, New Haven, USA" and "Yale University, New Haven, United States" get two numbers,
  and she isn't asked about them.
- Two institutions on two lines of one pasted cell, with no semicolon, become "Yale University MIT".
- Type "M.P.", look at another step, come back and clear it. Neither Undo nor Redo brings it back.

## 2027-01-08, a second look, at 2913036

**Tried,** where the review above didn't: some 350 more texts, sheets and pairs of institutions, mostly
about the word count, amounts after a citation, front and back matter, and pasted roles and headings.
The example paper wrapped at 100 widths, which changed nothing, and 30 sentences broken at each space.
In Chromium: double presses on the buttons that remove or add, the two pickers by keyboard, names in
Arabic, and printing in dark mode. Record files with a byte order mark, CRLF, an unknown field and
clashing ids. The rules alone took under 1 s for 999 figures in reverse order, and for 1,000
namesakes. Nothing panicked, and no claim was contradicted.

### Bugs, worst first

They're numbered on from those above, which are all still open. Each was seen on the page, with ⏎ and
⇥ as above. Manuscripts were pasted into a form that was otherwise ready.

8. **A sentence about an appendix stops the word count, so a paper over its limit is passed.** Caption
   and declare one figure, and set a limit of 100 words. Paste
   `It grew (Fig. 1), as shown in⏎Appendix 1.⏎`, wrapped as a PDF would be, and then "Kelp grew." 500
   times.
   - Right: "The main text is 909 words over the limit", as without the first line break. The paper
     has no appendix or other back matter to leave out.
   - Seen: "Ready to submit", with no advice, and the record says "Main text: 7 words". The same goes
     for `in the⏎Appendix.`, for `in the⏎Supplementary Information⏎for this paper`, and with no
     wrapping, for the paragraph `Appendix A.1 gives the proof.` It also goes for a table with the
     one-cell row "Funding", as in `Table 1. Trials.⏎Trial⇥n⏎Funding⇥⏎Public⇥3`.
9. **An amount after "to" or "and" is read as a figure or a table.** Caption and declare three figures,
   and paste `It grew from 2 in Fig. 1 to 3 in Fig. 2.`
   - Right: "Figure 3 is never cited". The 3 is a value, and no reader would take it for a figure.
   - Seen: "Ready to submit", with no advice. "We rounded Tables 1 and 2 to 3 decimal places" hides an
     uncited Table 3 in the same way. Larger amounts hold a sound paper back until she rewords it.
     "There were 12 mice in Table 1 and 30 in Table 2" gives "Table 30 is missing", and "We scaled the
     values in Figs. 1 and 2 to 100%" gives "Figures 3–100 are missing".
10. **A comparison of two figures cites those between them.** Caption and declare three figures, and
    paste `It grew. Compare the growth curves in Fig. 1 to Fig. 3.`
    - Right: "Figure 2 is never cited", as with "Compare Fig. 1 to Fig. 3". It isn't a range.
    - Seen: "Ready to submit", with no advice.
11. **A caption just below a heading that ends in "Figures" cites itself.** Declare one figure, with the
    captions `Figure 1. Kelp.⏎Figure S1. Site map.`, and paste
    `It grew (Fig. 1).⏎Supplementary Figures⏎Figure S1. Map.`
    - Right: "Figure S1 is never cited", as with a blank line below the heading. No sentence mentions
      it, and a heading doesn't run on.
    - Seen: "Ready to submit", with no advice. It takes a caption that differs from the one in the box.
12. **A web address cites a figure.** Caption and declare two figures, and paste
    `It grew (Fig. 1).⏎Code availability⏎See https://example.org/kelp/figure2.R`.
    - Right: "Figure 2 is never cited". A file's name isn't a citation.
    - Seen: "Ready to submit", with no advice, and "Figure 2: 1 citation, in order".
13. **A double click removes two of an author's institutions.** Give Ana Ruiz the institutions Lima, Oslo
    and Pune, and double-click the × beside Lima.
    - Right: only Lima goes, as only one funder goes for a double click on "Remove funder".
    - Seen: Oslo goes too, with no message, and the form is still "Ready to submit". One Undo brings
      back only Oslo.
14. **Pasted roles are lost, or become an institution.** Paste the author
    `Name⇥Institution⇥Roles⏎Ana Ruiz⇥Yale⇥Writing – original draft, review & editing`.
    - Right: both writing roles, since the cell names both.
    - Seen: only the original draft, with no advice, so the statement leaves out her other credit. With
      no headings, `Ana Ruiz | Yale | Software, Writing – original draft preparation` gives her no
      role, and the institution "2 Software, Writing – original draft preparation".
15. **The headings "Forenames" and "Surnames" lose half of every name.** Paste
    `Forenames⇥Surname⇥Institution⏎Ana⇥Ruiz⇥Yale⏎Bo⇥Li⇥MIT`.
    - Right: Ana Ruiz and Bo Li, since "Forename(s)" and "Given names" are known.
    - Seen: the byline "Ruiz and Li", with no advice. "Given names" and "Surnames" give "Ana and Bo".
      With no headings, `Lisa⇥Given⇥RMIT⏎Bo⇥Li⇥MIT` gives one author, "Li", with no institution.
16. **Two names in Arabic put the corresponding author's star on the wrong one.** Enter the authors
    `علي` / `حسن`, `سارة` / `نور` and Abe / Roy, in that order, and mark only the second as corresponding.
    - Right: the star is beside the second author's name.
    - Seen: in Chromium, the byline draws the second author leftmost, and the star far from her, against
      the first author's name.

### For the owner to decide

Each was tried on the page, and may be deliberate.

**A paper is "Ready to submit", with no advice, though it's at fault.**
- A list of what's enclosed counts as first mentions. "This PDF file includes: … Figures 1 to 3" at
  the top hides every figure that's uncited or out of order. "A.R. prepared Figures 1–3" under "Author
  contributions" hides uncited ones, as do "Additional file 1: Figure S1. Map." and "Supplementary
  Materials: The following are online. Figure S1: Map."
- "Fig. 2S" and "e-Figure 2" pass for the main Figure 2, and so does a note "---- Figure 2 ----".
- "Figure. 2", "Table-1", "Fig. Suppl. 1" and "Fig. 2 in March (2020)" aren't noticed, so nothing says
  that they're missing. Nor is the range in "Fig. 1 and 3–5 list it", or Figure S2 in "Figs. S1 and 2".
- A bare "Figure 2." in the captions box counts as its caption, and so does "Figure 2—figure
  supplement 1. …".
- A caption's "as in Fig. 7" gets no advice when there's no Figure 7, unless the caption is in the
  manuscript too.
- Below "Funding", a heading of her own such as "Case report" doesn't start the word count again.

**A sound paper is held back, and she can't overrule it.**
- Figure 2 is "captioned twice" if its figure supplement has a caption too.
- One caption for a plate, "Figures 1–3. Kelp.", leaves all three missing.
- An appendix or a supplement counts toward the word limit from a subheading such as "Methods" or
  "Background" on, though README.md says that those are left out.
- "We picked figs 3 weeks later" cites Figure 3.
- A sentence that's wrapped as `The model reproduces⏎Figure 2. It fell.` leaves Figure 2 uncited,
  since its second line is taken for a caption.

**Pasted authors.** The dialog shows how each was read, but nothing points these out.
- "N/A" under "Affiliation 2" becomes a numbered institution. With no headings, so does
  "ORCID: 0000-0002-1825-0097".
- A "Department" column is left out, so Biology and Physics at Yale get one number. A second
  institution on its own row, below a blank or merged name cell, is dropped.
- "Dr. Ana Ruiz" keeps her title, and is "D.A.R.". With no headings, a column of places gives "1 Ana
  Ruiz", and "De Silva, MD" becomes De / Silva.
- "Massachusetts Institute of Technology", with and without "(MIT)", gets two numbers, and she isn't
  asked about them.
