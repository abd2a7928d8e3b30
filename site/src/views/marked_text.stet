// The manuscript as it was read, with each citation marked, so that a misreading is easy to see.
import ../figures/audit { cited_figures }
import ../figures/citations { Citation }
import ../figures/ranges { name_figures }
import ../manuscript/reading { Paragraph }
import ../navigation
import ../results

pub view MarkedText() {
  <article class="paper" aria-label="Manuscript as it was read">
    if results.read_text.paragraphs.is_empty() {
      <p class="muted">"The manuscript will appear here, with its citations marked."</p>
    }
    for at, paragraph in results.read_text.paragraphs key at {
      match paragraph.kind {
        :heading => <h3>{paragraph.text}</h3>
        :skipped => <p class="skipped">
          <span class="badge">"Not checked"</span>" {paragraph.text}"
        </p>
        :main | :back_matter => <MarkedParagraph paragraph={paragraph}/>
      }
    }
  </article>
}

view MarkedParagraph(paragraph: Paragraph) {
  <p>
    for at, citation in paragraph.citations key at {
      {paragraph.text[(paragraph.citations.get(at - 1)?.end else 0)..citation.start]}
      <CitationMark paragraph={paragraph} citation={citation}/>
    }
    {paragraph.text[(paragraph.citations.last()?.end else 0)..]}
  </p>
}

view CitationMark(paragraph: Paragraph, citation: Citation) {
  live offset = paragraph.offset + citation.start

  <mark
    id="citation-{@offset}"
    tabindex="0"
    class.blamed={results.figure_reports.any(figure => figure.blames(@offset))}
    class.shown={navigation.shown_citation == @offset}
    data-tip="Cites {name_figures(cited_figures(citation.ranges))}"
  >
    {paragraph.text[citation.start..citation.end]}
  </mark>
}
