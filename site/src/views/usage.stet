import ../desk

// A place's peak value, with a bar for how much of its limit that takes up.
pub view Usage(peak: Int, limit: Int) {
  <span class="usage" class.danger={peak > limit}>
    {desk.exact(peak)}
    <span class="bar"><span style.width="{min(100, peak * 100 / max(1, limit))}%"></span></span>
  </span>
}
