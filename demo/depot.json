{
  "customers": ["C100", "C200"],
  "products": {
    "BEANS": { "pack_size": 12, "packs_in_stock": 100 },
    "OIL": { "pack_size": 6, "packs_in_stock": 3 },
    "RICE": { "pack_size": 1, "packs_in_stock": 500 }
  }
}
