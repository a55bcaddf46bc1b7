# Words are parted by commas or line breaks. Spare ones make a shape easier to fill.
ant, aphid, bee, beetle, blossom, bud, butterfly, chrysalis, clover, cocoon
cricket, daisy, dew, fern, ladybug, larva, meadow, milkweed, monarch, moth
nectar, nettle, petal, pollen, root, seed, snail, spider, sprout, stem, worm
