import ../books/books
import ../drawing/cheese_art { Thumbnail, degrees_left }
import ../rules/wheel { Wheel }
import ../words { rate, show_grams }

pub view Shelf(wheels: Map<Int, Wheel>, chosen: Int, on.choose: Int) {
  <section class="shelf" aria-label="Cheeses">
    for id, wheel in wheels {
      <button class="plain" aria-pressed={id == chosen} on.click={on.choose(id)}>
        <Thumbnail look={wheel.cheese.look} degrees={degrees_left(wheel)}/>
        <span>
          <strong>{wheel.cheese.name}</strong>
          <span class="price">{rate(wheel.cheese.price_in(books.unit), books.unit)}</span>
          <small>
            if wheel.remaining() == 0 {
              "Sold out"
            } else {
              "{show_grams(wheel.remaining(), books.unit)} left"
            }
          </small>
        </span>
      </button>
    }
  </section>
}
