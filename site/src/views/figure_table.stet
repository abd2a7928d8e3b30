// Lists the figures, or the tables. Each has a track that runs from the manuscript's start to its
// end, with a dot for each citation, so first mentions that are in order make a staircase.
import fields
import extra/data_table
import ../figures/ranges { Noun }
import ../manuscript/report { FigureReport, reports_on }
import ../navigation
import ../results

data Row { at: Int, name: Text }
Row is fields.Fields

pub view FigureTable(noun: Noun) {
  live reports = reports_on(noun, results.figure_reports)
  live rows = List.filled_by(@reports.size, at => Row { at, name: @reports[at].figure.name() })
  live columns = [
    data_table.column("name", noun.singular, sortable: false),
    data_table.column("track", "Where it's cited", sortable: false, has_data: false),
    data_table.column("verdict", "Check", sortable: false, has_data: false),
  ]
  live figures = data_table.table(@rows, row => row.name, @columns)

  if @reports.is_empty() { return }
  <data_table.Table table={@figures} label={noun.plural} cards={false} class="figures">
    view cell(row, field) {
      figure = @reports.get(row.at) else return
      match field {
        "name" => <div class="about">
          <b>{row.name}</b><small class="muted">{figure.captions.first() else "No caption"}</small>
        </div>
        "track" => <Track figure={figure}/>
        else => <Verdict figure={figure}/>
      }
    }
  </data_table.Table>
  if @figures.page_count > 1 { <data_table.Footer table={@figures}/> }
}

view Track(figure: FigureReport) {
  <div class="track">
    for at, mention in figure.mentions {
      <button
        class="plain dot"
        class.first={at == 0}
        class.blamed={figure.blames(mention.offset)}
        style.left="{mention.offset * 100 / max(results.read_text.length, 1)}%"
        aria-label="Citation {at + 1} of {figure.figure.name()}"
        data-tip={if not mention.section.is_empty() { mention.section }}
        on.click={navigation.show_citation(mention.offset)}
      ></button>
    }
  </div>
}

view Verdict(figure: FigureReport) {
  <div class="verdict">
    if figure.faults().is_empty() { <span class="badge success">"In order"</span> }
    for fault in figure.faults() { <span class="badge danger">{fault.label}</span> }
  </div>
}
