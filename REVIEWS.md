# Reviews

## 2027-01-08, at 1a43df0

**Tried:** some 300 handwritten citations, captions, notes, tables and pasted sheets, and 30,000
generated jumbles, none of which panicked. On the page: typed labels, dragging, a double press on a
merge, two tabs, full storage, a record file reopened and one cut short, Undo after a blank form, and
control characters in a Word file. In Chromium, a key took 0.1 s with 10,000 words, 1.4 s with 80,000
numbered by line, 1 s with a table of 5,000 rows, and 0.3 s with 500 authors at 250 institutions.
No claim was contradicted. Word and a real spreadsheet weren't at hand.

### Bugs, worst first

Each was seen on the page, in a form that was otherwise ready. In the inputs, ⏎ is a new line and ⇥
is a tab.

1. **A note to the typesetter can cite its figure, so an uncited figure is passed.** Caption and
   declare two figures, and paste `It grew (Fig. 1). [Insert Figure 2]`.
   - Right: "Figure 2 is never cited", as when the note has its own line. README.md gives this very
     note as one that cites nothing.
   - Seen: "Ready to submit", with no advice. The same goes for `[Insert Table 1]` and `[Figure 2
     should be placed here]` within a paragraph, for Figure 1 in `[Insert Figure 1 and Figure 2 about
     here]` there, and for `[Insert Figure 2. Kelp.]` even on its own line.
2. **"Table 1 continued" cites Table 1, so an uncited table is passed.** Caption and declare one
   figure and one table, and paste
   `It grew (Fig. 1).⏎Table 1. Kelp.⏎Site⇥Mass⏎A⇥3⏎Table 1 continued⏎Site⇥Mass⏎B⇥4`.
   - Right: "Table 1 is never cited", as with "Table 1 (continued)". No sentence mentions it, and
     README.md says that a caption never cites its own table, whose rows aren't counted.
   - Seen: "Ready to submit", with no advice. The rows below that line count as main text. "Table 1
     cont.", "Table 1, continued" and "Fig. 2 continued" cite themselves too.
3. **A range with "to" is cut to its first figure after ", and".** Caption and declare four figures,
   and paste `It grew (Figs. 1–3). The loss is seen in Figures 1, 2, and 4 to 6 as a dip.`
   - Right: Figures 5 and 6 are missing, as they are without the comma before "and". SPEC.md says
     that a range cites every figure within it.
   - Seen: "Ready to submit". With six captions, it says "Figures 5 and 6 are never cited". "Tables
     1, 2, and 4 to 6 list the sites" loses Tables 5 and 6 too, and "Table 1 to 3 list the sites"
     loses 2 and 3.
4. **Two authors can be printed with one label.** Enter Arun / `K` with the role Software, and Anil /
   `K.` with Validation. Type no labels.
   - Right: labels that a reader can tell apart, as SPEC.md requires. README.md already holds typed
     labels to this, "since 'M.P' ends a sentence as 'M.P.'".
   - Seen: "Software: A. K." and "Validation: A. K.", with "Ready to submit" and no advice.
5. **A pasted city or country becomes an institution.** Paste the authors
   `Name⇥Affiliation 1⇥Affiliation 1 city⇥Affiliation 1 country⏎Ana Ruiz⇥Yale⇥New Haven⇥USA⏎Bo Li⇥MIT⇥Cambridge⇥USA`.
   - Right: two institutions, as when the headings have no "1". A country isn't an institution.
   - Seen: "1 Yale, 2 New Haven, 3 USA, 4 MIT, 5 Cambridge", with both authors at number 3. "Primary
     affiliation country" and "Institution postal code" are taken for institutions too.
6. **Quotation marks in one pasted cell break another author's row.** Paste
   `Name⇥Affiliations⏎Ana Ruiz⇥"Yale University;⏎MIT"⏎Di Wu⇥Università di Napoli "Federico II"`,
   where Ana's cell is quoted because it has a line break.
   - Right: two authors, with Ana at Yale University and MIT, as without `"Federico II"`.
   - Seen: a third author called `MIT"`, and Ana only at `"Yale University`.
7. **A column of places can replace the pasted names.** Paste
   `Author #⇥Name⇥Institution⏎1.⇥Ana Ruiz⇥Yale⏎2.⇥Bo Li⇥MIT`.
   - Right: Ana Ruiz and Bo Li, as when the numbers have no stops. README.md says that a column is
     known by its heading.
   - Seen: two authors called "1." and "2.".

### For the owner to decide

These may be deliberate, and README.md names most of them. Each was tried, and could hurt a user.

**A paper is "Ready to submit", with no advice, though a figure or a table is at fault.**
- Another paper's, or the supplement's, passes for her own: "(Ito 2019, Fig. 1)", "(Supplementary
  Material, Fig. 1)", the table in "(their Fig. 3 and Table 1)", and the figure in "Fig. 1 and Table
  3 of Ito (2019)".
- A caption that's left in the manuscript cites itself if it begins "Figure 2A." or "Fig. (2).", or
  if it has a line number from a run of fewer than ten.
- "Tab. 2" isn't noticed, so nothing says that Table 2 is missing.

**It's ready, with advice only.**
- "Figure A1" needs no caption.
- Nor does a figure that's only cited below a heading of her own after the references, or in a
  paragraph that opens "Figure 1 Panel A shows". Such a paragraph is taken for a caption, as is one
  that opens "Table 2.1 lists" or "Table 2 [12] lists", so its words aren't counted either.

**A sound paper is held back, and she can't overrule it.**
- "Supplementary Fig. 1 and Table 1" cites the main Table 1, and leaves Table S1 uncited.
- "Tables 2 and 3 and I think" cites Table 1.
- A table's rows count toward the word limit if its title is on the line below "Table 1" and the box
  doesn't have that caption word for word, or if it has two columns and ten years in a row.

**People and limits.**
- A typed label may have a comma, so "A. Roy, A. Ruiz" credits two other authors, with no advice.
- The Cyrillic "А.К." and the Latin "A.K." are left as two authors' labels.
- "Yale University, New Haven, USA" and "Yale University, New Haven, United States" get two numbers,
  and she isn't asked about them.
- Two institutions on two lines of one pasted cell, with no semicolon, become "Yale University MIT".
- Type "M.P.", look at another step, come back and clear it. Neither Undo nor Redo brings it back.
