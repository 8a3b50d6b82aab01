heading,value
Campaign,{ad} - {placement}
Title 1,{headline 1}
Title 2,{headline 2}
Body,{description 1}
Final URL,{url}?src=ads
Status,
