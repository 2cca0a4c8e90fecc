import ../rules/money { Denomination }

// A small picture of a note or a coin. `--piece-size` sets its height.
pub view Piece(kind: Denomination) {
  <span class="piece money-{kind.name}" class.coin={kind.is_coin()} class.note={not kind.is_coin()}>
    {kind.label}
  </span>
}
