// Writes a document as a Word file, which is what most journals ask for.
import markup
import ./archive { Entry, write_zip }
import ./document { Block, Run, Style }

pub const word_type = "application/vnd.openxmlformats-officedocument.wordprocessingml.document"

const schemas = "http://schemas.openxmlformats.org"
const declaration = `<?xml version="1.0" encoding="UTF-8" standalone="yes"?>`

pub fn write_word_file(blocks: [Block]) -> List<u8> {
  types = """
    <Types xmlns="{schemas}/package/2006/content-types">
    <Default Extension="rels" ContentType="application/vnd.openxmlformats-package.relationships+xml"/>
    <Default Extension="xml" ContentType="application/xml"/>
    <Override PartName="/word/document.xml" ContentType="{word_type}.main+xml"/>
    </Types>
    """
  relationships = """
    <Relationships xmlns="{schemas}/package/2006/relationships">
    <Relationship Id="rId1" Target="word/document.xml"
      Type="{schemas}/officeDocument/2006/relationships/officeDocument"/>
    </Relationships>
    """
  body = """
    <w:document xmlns:w="{schemas}/wordprocessingml/2006/main">
    <w:body>{blocks.map(block => paragraph_xml(block)).join("")}</w:body>
    </w:document>
    """
  write_zip([
    Entry { name: "[Content_Types].xml", text: declaration + types },
    Entry { name: "_rels/.rels", text: declaration + relationships },
    Entry { name: "word/document.xml", text: declaration + body },
  ])
}

// This gives a style's font size and the space above it, in points.
table measures(style: Style) -> (Int, Int) {
  :title                           => (18, 12)
  :heading                         => (13, 18)
  :byline                          => (12, 12)
  :body                            => (11, 6)
  :kicker or :affiliation or :note => (10, 4)
}

// Word counts spacing in twentieths of a point, and sizes in halves.
fn paragraph_xml(block: Block) -> Text {
  runs = block.runs.map(run => run_xml(run, block.style)).join("")
  "<w:p><w:pPr><w:spacing w:before=\"{measures(block.style).1 * 20}\"/></w:pPr>{runs}</w:p>"
}

fn run_xml(run: Run, style: Style) -> Text {
  var look = `<w:rFonts w:ascii="Times New Roman" w:hAnsi="Times New Roman"/>`
  if run.emphasis == :bold or style is :title | :heading { look.add("<w:b/>") }
  look.add("<w:sz w:val=\"{measures(style).0 * 2}\"/>")
  if run.emphasis == :raised { look.add(`<w:vertAlign w:val="superscript"/>`) }

  "<w:r><w:rPr>{look}</w:rPr><w:t xml:space=\"preserve\">{escaped(run.text)}</w:t></w:r>"
}

fn escaped(text: Str) -> Text {
  safe: Html = "{text}"
  safe.xml()
}
