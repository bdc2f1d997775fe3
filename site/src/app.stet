import ./picture { Picture }
import ./rules/board { Board }

view Page() {
  <main>
    <Picture
      layout={Board(:four_feet).layout}
      is_finished={false}
      description="An elephant with no legs"
    />
  </main>
}
