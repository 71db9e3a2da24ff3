// A stand-in for the job's artwork, which gains a shape with each ink.
import ../rules/ink { Ink }
import ../rules/ticket { Side, Ticket }

table shape(ink: Ink) -> Literal {
  :black       => "M8 50h46v5h-46z M8 58h62v1.6h-62z M8 62h50v1.6h-50z M24 34h20l-4 5h-12z M34 14v18h-10z M36 19v13h7z"
  :cyan        => "M8 33q10.5 -6 21 0t21 0t21 0t21 0v12h-84z"
  :magenta     => "M56 25a12 12 0 1 0 24 0a12 12 0 1 0 -24 0z"
  :yellow      => "M8 7h84v31h-84z"
  :warm_red    => "M58 20a9 9 0 1 0 18 0a9 9 0 1 0 -18 0z M8 45h84v2h-84z M78 52h14v11h-14z"
  :reflex_blue => "M8 7h84v5h-84z M8 39q10.5 6 21 0t21 0t21 0t21 0v6h-84z"
  :green       => "M8 45v-6q20 -8 38 0q22 -24 46 -14v20z"
}

// Draws one side as it is after that many passes, in a box of 100 by 70.
pub view Artwork(ticket: Ticket, side: Side, passes_done: Size) {
  for position, pass in ticket.passes[..passes_done] if pass.side == side key position {
    for unit, ink in pass.inks() key unit {
      <path d={shape(ink)} fill={ink.color} style.mix-blend-mode="multiply"/>
    }
  }
}
