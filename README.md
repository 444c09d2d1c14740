# Pooled herd sample testing

An HTTP service that screens cattle for an inherited trait by testing their samples in pools.
