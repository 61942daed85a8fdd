# Which Box for This Order
A UDP server that chooses the cheapest shipping carton it can pack for an order, and tells the packer where each game goes.

    stet build -o tmp/whichbox
    tmp/whichbox --listen 127.0.0.1:7070 --shop shop.json
