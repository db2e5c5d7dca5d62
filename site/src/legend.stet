// What the board's colors mean.

pub view Legend() {
  <ul aria-label="Key to the board">
    <li><span class="swatch free"></span>"Free prime"</li>
    <li><span class="swatch latest"></span>"Latest"</li>
    <li><span class="swatch owned seat-1"></span>"Owned"</li>
    <li><span class="swatch largest seat-1"></span>"Largest region"</li>
    <li><span class="swatch tied"></span>"Tied"</li>
  </ul>
}
