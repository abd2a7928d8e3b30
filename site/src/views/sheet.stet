// Draws a document as a sheet of paper.
import ../documents/document { Block, Run }

pub view Sheet(name: Str, blocks: [Block]) {
  <article class="paper" aria-label={name}>
    if blocks.is_empty() {
      <p class="muted">"The {name.lower_ascii()} will appear here."</p>
    }
    for at, block in blocks key at {
      match block.style {
        :title => <h2 class="block-title"><Runs runs={block.runs}/></h2>
        :heading => <h3 class="block-heading"><Runs runs={block.runs}/></h3>
        else => <p class="block-{block.style.name}"><Runs runs={block.runs}/></p>
      }
    }
  </article>
}

view Runs(runs: [Run]) {
  for at, piece in runs key at {
    match piece.emphasis {
      :plain => "{piece.text}"
      :bold => <b>{piece.text}</b>
      :raised => <sup>{piece.text}</sup>
    }
  }
}
