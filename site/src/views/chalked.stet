import ../picture/lettering

// A line of text in the picture's own lettering. It takes its size and color from the text around
// it.
pub view Chalked(text: Str) {
  live writing = lettering.lay_out(text)

  <svg class="chalked" viewBox="-2 -2 {@writing.width + 4.0} 18" aria-hidden="true">
    for i, letter in @writing.letters key i {
      <path d={letter.strokes} transform="translate({letter.x} {letter.y})"/>
    }
  </svg>
  <span class="sr-only">{text}</span>
}
