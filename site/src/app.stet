import ./farm { height, width }
import ./generator { generate }
import ./scenery

live farm = generate(8)

view Page() {
  <main>
    <div class="stage">
      <svg class="map" viewBox="0 0 {width} {height}" role="img" aria-label="The farm">
        <scenery.Shapes/>
        <scenery.Ground farm={@farm}/>
        <scenery.Ditches farm={@farm}/>
        for i, plant in @farm.plants key i {
          <scenery.Plant at={plant} is_reached={plant.x < 7000} has_bunch={true}/>
        }
        <scenery.Shed at={@farm.shed}/>
      </svg>
    </div>
  </main>
}
