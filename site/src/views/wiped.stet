import ../picture/chalk { Color }

// Words on a patch of bare slate, so that nothing in the picture runs through them.
pub view Wiped(children: view()) {
  <div style.background-color={Color.slate.css}>children()</div>
}
