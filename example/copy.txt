# Alder's spring campaign

small print: finance
text: Credit subject to status.
when: 0% APR

small print: sale
text: Ends {sale ends}.

ad: spring
placements: search, banner
headline: {product} in {town}
      or: {product} near you
      or: {product}
headline: {product} from {price} [sale]
      or: From {price} [sale]
      or: Visit Alder's
description: Spread the cost with 0% APR at our {town} showroom.
         or: Made to last since 1920.
