import ./picture { Picture }

view Page() {
  <main><Picture plate={:four_feet}/></main>
}
