// Which lantern goes on each column, when a scheme is recommended.
import ../rules/candidate { Candidate }
import ../rules/street { Street }
import ../words/units { metres }
import ./table { Table }

pub view Schedule(candidate: Candidate, street: Street) {
  rows = street.in_order().map(
    column => [
      "{street.number_of(column)}",
      metres(column.position),
      column.side.label,
      candidate.lanterns.on(column).name,
    ].list()
  )

  <section class="column-schedule together">
    <h3>"Schedule of lanterns"</h3>
    <p>"{candidate.name} would put these lanterns on the columns."</p>
    <Table label="Schedule" headings={["Column", "Position", "Side", "Lantern"]} rows={rows}/>
  </section>
}
