fn size_for(expected_rate: Rate, dilution_limit: PoolSize) -> Int {
  assay = Assay { dilution_limit, pooled_draw_ul: 10, individual_draw_ul: 50 }
  Settings { expected_rate, assay }.pool_size()
}

// These were worked out separately, in exact fractions.
test size_for {
  0.000001, 128 => 128
  0.001, 100    => 100
  0.01, 128     => 64
  0.01, 10      => 10
  0.01, 1       => 1
  0.02, 128     => 32
  0.05, 128     => 8
  0.1, 128      => 4
  0.29, 128     => 2
  0.3, 128      => 1
  1, 128        => 1
}
