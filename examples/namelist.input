 &time_control
 run_hours              = 24,
 start_year             = 3*2026,
 start_month            = 06, 06, 06,
 start_day              = 01, 01, 01,
 history_interval       = 180, 60, 30,
 input_from_file        = 3*.true.,
 /

 &domains
 time_step              = 150,
 max_dom                = 3,
 e_we                   = 101, 121, 151,
 e_sn                   = 81, 91, 91,
 e_vert                 = 3*8,
 eta_levels             = 1.0, 0.99, 0.95, 0.85,
                          0.65, 0.4, 0.2, 0.0,
 dx                     = 27000, 9000, 3000,
 dy                     = 27000, 9000, 3000,
 grid_id                = 1, 2, 3,
 parent_id              = 0, 1, 2,
 i_parent_start         = 1, 31, 31,
 j_parent_start         = 1, 26, 31,
 parent_grid_ratio      = 1, 3, 3,
 parent_time_step_ratio = 1, 3, 3,
 /

 &physics
 mp_physics             = 3*8,
 cu_physics             = 2*1, 0,  ! the finest grid resolves convection
 /

 &bdy_control
 spec_bdy_width         = 5,
 specified              = .true., 2*.false.,
 nested                 = .false., 2*.true.,
 /
