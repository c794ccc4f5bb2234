# A made-up pottery's site. Each page's links are in page order: menu, content, footer.

https://wrenpottery.example/ Wren Pottery
  / /shop /classes /journal /about /visit
  /products/moon-jar /journal/firing-the-new-kiln /gift-cards /newsletter
  /visit /delivery /jobs /privacy /terms /cookies https://social.example/wren
/shop Shop
  / /shop /classes /journal /about /visit
  /shop/mugs /shop/bowls /shop/vases /shop/plates /shop/seconds /basket
  /visit /delivery /jobs /privacy /terms /cookies https://social.example/wren
/shop/mugs Mugs
  / /shop /classes /journal /about /visit
  /products/ash-mug /products/tall-mug /products/espresso-cup /products/camp-mug
  /products/tea-bowl
  /visit /delivery /jobs /privacy /terms /cookies https://social.example/wren
/shop/bowls Bowls
  / /shop /classes /journal /about /visit
  /products/ramen-bowl /products/salad-bowl /products/salt-dish /products/mixing-bowl
  /visit /delivery /jobs /privacy /terms /cookies https://social.example/wren
/shop/vases Vases
  / /shop /classes /journal /about /visit
  /products/bud-vase /products/moon-jar /products/stem-vase
  /visit /delivery /jobs /privacy /terms /cookies https://social.example/wren
/shop/plates Plates
  / /shop /classes /journal /about /visit
  /products/side-plate /products/dinner-plate /products/oval-platter
  /visit /delivery /jobs /privacy /terms /cookies https://social.example/wren
/products/ash-mug Ash Mug
  / /shop /classes /journal /about /visit
  /shop/mugs /basket
  /visit /delivery /jobs /privacy /terms /cookies https://social.example/wren
/products/tall-mug Tall Mug
  / /shop /classes /journal /about /visit
  /shop/mugs /basket
  /visit /delivery /jobs /privacy /terms /cookies https://social.example/wren
/products/espresso-cup Espresso Cup
  / /shop /classes /journal /about /visit
  /shop/mugs /basket
  /visit /delivery /jobs /privacy /terms /cookies https://social.example/wren
/products/camp-mug Camp Mug
  / /shop /classes /journal /about /visit
  /shop/mugs /basket
  /visit /delivery /jobs /privacy /terms /cookies https://social.example/wren
/products/tea-bowl Tea Bowl
  / /shop /classes /journal /about /visit
  /shop/mugs /basket
  /visit /delivery /jobs /privacy /terms /cookies https://social.example/wren
/products/ramen-bowl Ramen Bowl
  / /shop /classes /journal /about /visit
  /shop/bowls /basket
  /visit /delivery /jobs /privacy /terms /cookies https://social.example/wren
/products/salad-bowl Salad Bowl
  / /shop /classes /journal /about /visit
  /shop/bowls /basket
  /visit /delivery /jobs /privacy /terms /cookies https://social.example/wren
/products/salt-dish Salt Dish
  / /shop /classes /journal /about /visit
  /shop/bowls /basket
  /visit /delivery /jobs /privacy /terms /cookies https://social.example/wren
/products/mixing-bowl Mixing Bowl
  / /shop /classes /journal /about /visit
  /shop/bowls /basket
  /visit /delivery /jobs /privacy /terms /cookies https://social.example/wren
/products/bud-vase Bud Vase
  / /shop /classes /journal /about /visit
  /shop/vases /basket
  /visit /delivery /jobs /privacy /terms /cookies https://social.example/wren
/products/moon-jar Moon Jar
  / /shop /classes /journal /about /visit
  /shop/vases /basket
  /visit /delivery /jobs /privacy /terms /cookies https://social.example/wren
/products/stem-vase Stem Vase
  / /shop /classes /journal /about /visit
  /shop/vases /basket
  /visit /delivery /jobs /privacy /terms /cookies https://social.example/wren
/products/side-plate Side Plate
  / /shop /classes /journal /about /visit
  /shop/plates /basket
  /visit /delivery /jobs /privacy /terms /cookies https://social.example/wren
/products/dinner-plate Dinner Plate
  / /shop /classes /journal /about /visit
  /shop/plates /basket
  /visit /delivery /jobs /privacy /terms /cookies https://social.example/wren
/products/oval-platter Oval Platter
  / /shop /classes /journal /about /visit
  /shop/plates /basket
  /visit /delivery /jobs /privacy /terms /cookies https://social.example/wren
/shop/seconds Seconds Sale
  / /shop /classes /journal /about /visit
  /newsletter
  /visit /delivery /jobs /privacy /terms /cookies https://social.example/wren
/basket Basket
  / /shop /classes /journal /about /visit
  /checkout
  /visit /delivery /jobs /privacy /terms /cookies https://social.example/wren
/checkout Checkout
  / /shop /classes /journal /about /visit
  /delivery
  /visit /delivery /jobs /privacy /terms /cookies https://social.example/wren
/classes Classes
  / /shop /classes /journal /about /visit
  /classes/wheel /classes/hand-building /classes/glazing /classes/faq
  /visit /delivery /jobs /privacy /terms /cookies https://social.example/wren
/classes/wheel Wheel
  / /shop /classes /journal /about /visit
  /classes/wheel /classes/hand-building /classes/glazing /classes/faq /classes/book
  /visit /delivery /jobs /privacy /terms /cookies https://social.example/wren
/classes/hand-building Hand Building
  / /shop /classes /journal /about /visit
  /classes/wheel /classes/hand-building /classes/glazing /classes/faq /classes/book
  /visit /delivery /jobs /privacy /terms /cookies https://social.example/wren
/classes/glazing Glazing
  / /shop /classes /journal /about /visit
  /classes/wheel /classes/hand-building /classes/glazing /classes/faq /classes/book
  /visit /delivery /jobs /privacy /terms /cookies https://social.example/wren
/classes/faq Questions
  / /shop /classes /journal /about /visit
  /classes/wheel /classes/hand-building /classes/glazing /classes/faq /visit /about/team
  /visit /delivery /jobs /privacy /terms /cookies https://social.example/wren
/classes/book Book a Place
  / /shop /classes /journal /about /visit
  /visit /delivery /jobs /privacy /terms /cookies https://social.example/wren
/journal Journal
  / /shop /classes /journal /about /visit
  /journal/firing-the-new-kiln /journal/digging-our-own-clay /journal/a-year-of-ash-glazes
  /journal/why-handles-crack /journal/open-studio-weekend /journal/notes-from-mashiko
  /journal/mending-with-gold /journal/trimming-a-foot-ring /journal/archive/2025
  /visit /delivery /jobs /privacy /terms /cookies https://social.example/wren
/journal/firing-the-new-kiln Firing the New Kiln
  / /shop /classes /journal /about /visit
  /journal/digging-our-own-clay
  /visit /delivery /jobs /privacy /terms /cookies https://social.example/wren
/journal/digging-our-own-clay Digging Our Own Clay
  / /shop /classes /journal /about /visit
  /journal/a-year-of-ash-glazes
  /visit /delivery /jobs /privacy /terms /cookies https://social.example/wren
/journal/a-year-of-ash-glazes A Year of Ash Glazes
  / /shop /classes /journal /about /visit
  /journal/why-handles-crack /products/ash-mug
  /visit /delivery /jobs /privacy /terms /cookies https://social.example/wren
/journal/why-handles-crack Why Handles Crack
  / /shop /classes /journal /about /visit
  /journal/open-studio-weekend
  /visit /delivery /jobs /privacy /terms /cookies https://social.example/wren
/journal/open-studio-weekend Open Studio Weekend
  / /shop /classes /journal /about /visit
  /journal/notes-from-mashiko
  /visit /delivery /jobs /privacy /terms /cookies https://social.example/wren
/journal/notes-from-mashiko Notes From Mashiko
  / /shop /classes /journal /about /visit
  /journal/mending-with-gold
  /visit /delivery /jobs /privacy /terms /cookies https://social.example/wren
/journal/mending-with-gold Mending With Gold
  / /shop /classes /journal /about /visit
  /journal/trimming-a-foot-ring
  /visit /delivery /jobs /privacy /terms /cookies https://social.example/wren
/journal/trimming-a-foot-ring Trimming a Foot Ring
  / /shop /classes /journal /about /visit
  /journal/firing-the-new-kiln
  /visit /delivery /jobs /privacy /terms /cookies https://social.example/wren
/journal/archive/2025 2025 Archive
  / /shop /classes /journal /about /visit
  /journal/notes-from-mashiko /journal/mending-with-gold /journal/trimming-a-foot-ring
  /visit /delivery /jobs /privacy /terms /cookies https://social.example/wren
/about About
  / /shop /classes /journal /about /visit
  /about/story /about/team /about/press
  /visit /delivery /jobs /privacy /terms /cookies https://social.example/wren
/about/story Our Story
  / /shop /classes /journal /about /visit
  /journal/digging-our-own-clay
  /visit /delivery /jobs /privacy /terms /cookies https://social.example/wren
/about/team The Potters
  / /shop /classes /journal /about /visit
  /about/team/ada-wren /about/team/tom-okafor /about/team/mei-tanaka /about/team/luis-ortega /jobs
  /visit /delivery /jobs /privacy /terms /cookies https://social.example/wren
/about/team/ada-wren Ada Wren
  / /shop /classes /journal /about /visit
  /about/team
  /visit /delivery /jobs /privacy /terms /cookies https://social.example/wren
/about/team/tom-okafor Tom Okafor
  / /shop /classes /journal /about /visit
  /about/team
  /visit /delivery /jobs /privacy /terms /cookies https://social.example/wren
/about/team/mei-tanaka Mei Tanaka
  / /shop /classes /journal /about /visit
  /about/team
  /visit /delivery /jobs /privacy /terms /cookies https://social.example/wren
/about/team/luis-ortega Luis Ortega
  / /shop /classes /journal /about /visit
  /about/team
  /visit /delivery /jobs /privacy /terms /cookies https://social.example/wren
/about/press Press
  / /shop /classes /journal /about /visit
  /files/press-kit.pdf
  /visit /delivery /jobs /privacy /terms /cookies https://social.example/wren
/visit Visit Us
  / /shop /classes /journal /about /visit
  /visit/getting-here mailto:hello@wrenpottery.example
  /visit /delivery /jobs /privacy /terms /cookies https://social.example/wren
/visit/getting-here Getting Here
  / /shop /classes /journal /about /visit
  /visit /delivery /jobs /privacy /terms /cookies https://social.example/wren
/gift-cards Gift Cards
  / /shop /classes /journal /about /visit
  /visit /delivery /jobs /privacy /terms /cookies https://social.example/wren
/newsletter Newsletter
  / /shop /classes /journal /about /visit
  /visit /delivery /jobs /privacy /terms /cookies https://social.example/wren
/delivery Delivery and Returns
  / /shop /classes /journal /about /visit
  /visit /delivery /jobs /privacy /terms /cookies https://social.example/wren
/jobs Jobs
  / /shop /classes /journal /about /visit
  /visit /delivery /jobs /privacy /terms /cookies https://social.example/wren
/privacy Privacy
  / /shop /classes /journal /about /visit
  /visit /delivery /jobs /privacy /terms /cookies https://social.example/wren
/terms Terms
  / /shop /classes /journal /about /visit
  /visit /delivery /jobs /privacy /terms /cookies https://social.example/wren
/cookies Cookies
  / /shop /classes /journal /about /visit
  /visit /delivery /jobs /privacy /terms /cookies https://social.example/wren
/christmas-2023 Christmas Fair 2023
  / /shop /classes /journal /about /visit
  /christmas-2023/tickets
  /visit /delivery /jobs /privacy /terms /cookies https://social.example/wren
/christmas-2023/tickets Fair Tickets
  / /shop /classes /journal /about /visit
  /visit /delivery /jobs /privacy /terms /cookies https://social.example/wren
/home-old Welcome to Wren Pottery
  /shop
