// What's around the screens that a visitor can reach, and around an error.

pub view Entrance(children: view()) {
  <main class="entrance">
    <div class="stack">
      <TruckOnBridge/>
      <p class="wordmark">"Days with the Bridge Truck"</p>
      <p class="muted">
        "One truck for the region. Join an outing, and share the days on the road."
      </p>
    </div>
    <div class="stack">children()</div>
  </main>
}

view TruckOnBridge() {
  <svg class="truck-on-bridge" viewBox="0 0 320 170" aria-hidden="true">
    <path class="water" d="M0 160q20-8 40 0t40 0t40 0t40 0t40 0t40 0t40 0t40 0"/>
    <path class="bridge" d="M0 70h320v82h-34v-40q0-28-30-28h-192q-30 0-30 28v40h-34z"/>
    <path class="paint" d="M92 46h82v-18h22l14 16v17h-118z"/>
    <path class="window" d="M180 33h13l10 12h-23z"/>
    <circle class="wheel" cx="110" cy="62" r="8"/>
    <circle class="wheel" cx="130" cy="62" r="8"/>
    <circle class="wheel" cx="190" cy="62" r="8"/>
    <path class="arm" d="M150 46l-30-34l-52 26v92h100"/>
    <circle class="paint" cx="181" cy="101" r="5"/>
    <path class="wheel" d="M174 118v-5q0-5 7-5t7 5v5z"/>
    <rect class="paint" x="166" y="117" width="30" height="19" rx="2"/>
  </svg>
}
