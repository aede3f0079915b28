// What stands on each kind of raft. Each drawing is about 60 wide, and stands on the line y = 0.
import ../rules/harbor { Kind }

data Drawing { walls: Text, roofs: Text, windows: Text, details: Text }

fn drawing_of(kind: Kind) -> Drawing {
  match kind {
    :cottages => Drawing {
      walls: "M-31 0v-16h19v16z M12 0v-18h19v18z M-12 0v-25h24v25z",
      roofs: "M-34-16l12-12 10 10v2z M12-18v-2l10-11 12 13z M-15-25l15-15 15 15z",
      windows: "M-25-12h6v6h-6z M19-13h6v6h-6z M-8-21h6v6h-6z M2-21h6v6h-6z",
      details: "M-3 0v-10h6v10z M6-33v-7h4v11z",
    }
    :terraces => Drawing {
      walls: "M-30 0v-25h20v25z M-10 0v-31h20v31z M10 0v-23h20v23z",
      roofs: "M-30-25v-4h5v-5h10v5h5v4z M-10-31v-4h5v-6h10v6h5v4z M10-23v-4h5v-5h10v5h5v4z",
      windows: "M-26-21h5v7h-5z M-19-21h5v7h-5z M-6-26h5v9h-5z M1-26h5v9h-5z M15-19h10v6h-10z",
      details: "M-23 0v-9h6v9z M-3 0v-10h6v10z M17 0v-9h6v9z",
    }
    :office => Drawing {
      walls: "M-26 0v-23h52v23z M-6-30v-8h12v8z",
      roofs: "M-30-23l30-11 30 11z M-8-38q8-11 16 0z",
      windows: "M-22-18h5v13h-5z M-13-18h5v13h-5z M8-18h5v13h-5z M17-18h5v13h-5z",
      details: "M-4 0v-13q4-6 8 0v13z",
    }
    :works => Drawing {
      walls: "M-28 0v-19h56v19z",
      roofs: "M-28-19l14-11v11l14-11v11l14-11v11z M18-19l1-19h6l1 19z",
      windows: "M-24-14h8v7h-8z M-12-14h8v7h-8z M0-14h8v7h-8z",
      details: "M14 0v-12h10v12z M18-38v-3h8v3z",
    }
    :school => Drawing {
      walls: "M-24 0v-16h48v16z M-7 0v-31h14v31z",
      roofs: "M-27-16l6-9h14v9z M27-16l-6-9h-14v9z M-10-31l10-11 10 11z",
      windows: "M-20-12h9v7h-9z M11-12h9v7h-9z",
      details: "M-3 0v-10h6v10z M-4-20q1-8 4-8t4 8z",
    }
    :market => Drawing {
      walls: "M-27 0v-20h24v20z M3 0v-23h24v23z",
      roofs: "M-30-20l5-10h20l5 10q-5 6-10 0q-5 6-10 0q-5 6-10 0z M0-23l5-10h20l5 10q-5 6-10 0q-5 6-10 0q-5 6-10 0z",
      windows: "M-24-15h18v8h-18z M6-17h18v10h-18z",
      details: "M-28-7h26v2h-26z M2-7h26v2h-26z",
    }
    :tavern => Drawing {
      walls: "M-22 0v-19h38v19z M20-14h8v8h-8z",
      roofs: "M-26-19l9-15h28l9 15z",
      windows: "M-18-14h8v8h-8z M4-14h8v8h-8z M-6-29h6v6h-6z",
      details: "M-7 0v-10q4-5 8 0v10z M16-17h13v2h-13z M-14-34v-5h5v5z",
    }
    :ferry => Drawing {
      walls: "M-14 0v-14h28v14z",
      roofs: "M-17-14l4-6h26l4 6z M1-36l14 4-14 5z",
      windows: "M-10-10h8v6h-8z M2-10h8v6h-8z",
      details: "M-1-20v-17h2v17z",
    }
  }
}

pub view Building(kind: Kind) {
  live drawing = drawing_of(kind)

  <g class="building kind-{kind.name}">
    <path class="walls" d={@drawing.walls}/>
    <path class="roofs" d={@drawing.roofs}/>
    <path class="windows" d={@drawing.windows}/>
    <path class="details" d={@drawing.details}/>
  </g>
}
