# Folding carton drawing

An HTTP service where designers and sales staff edit one flat box pattern together.
