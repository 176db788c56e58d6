import ../rules/desert { Couplet }

pub view Verse(couplets: List<Couplet>) {
  <p class="verse">
    for i, couplet in couplets key i {
      <span>{couplet[0]}</span>
      <span>{couplet[1]}</span>
    }
  </p>
}
