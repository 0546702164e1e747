import ./drawing/cheese_art { Thumbnail }
import ./till/till { Till }

view Page() {
  <header class="awning">
    <h1><Thumbnail look={:holes} degrees={305.0}/>"Cut Me a Wedge"</h1>
  </header>
  <main><Till/></main>
}
