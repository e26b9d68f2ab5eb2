// A line of help under the buttons, which a small screen has no room for.

pub view Tip(children: view(), ...p) {<p class="tip" ...>children()</p>}
