# Specimen images

An HTTP service that files a museum's specimen images in folders by species, and keeps old citations working as species are renamed, merged and split.
